import random
import test_tabs { BrowserTab, css, role }
import ../helpers {
  follow_hints, open_pond, painted_leaves, status, stroke_at, tiles, two_waiting, won,
}
import ../levels/helpers as drafts { kite_code }

with test_tabs

// This runs the page's JavaScript, whose own numbers would round a seed from 2^53 up.
test "a link with a huge seed opens the pond that it always has" {
  (code, side, target, start) = each(
    (
      "gust-9007199254740993",
      7,
      "...W... .WWRWW. .W.R.W. WRRRRRW .W.R.W. .WWRWW. ...W...",
      "....WR. .WWW.R. .W.R.R. .WRW.WW ..RR.WW .RW.WW. WW.R...",
    ),
    (
      "storm-9223372036854775807",
      8,
      "..O..O.. .OW..WO. OWO..OWO ...OO... ...OO... OWO..OWO .OW..WO. ..O..O..",
      "..W..... .OWOOOO. ..W..O.W .W..OOWO ...OOO.. .....OWO ..OO.WO. .OO..O..",
    ),
  )

  tab = open_pond("/?pond={code}")
  expect tab.address() == "/?pond={code}"
  expect tiles(tab, "#target", side) == target
  expect painted_leaves(tab, side) == start
}

test "the hints win a wild pond, which isn't saved, and leads to new ones in the same weather" {
  tab = open_pond("/?pond=storm-9223372036854775807")
  tab.set_reduced_motion(true)
  follow_hints(tab)
  expect status(tab) == won
  expect tab.stored(:local, "eddies-progress") is none
  tab.click("Next pond")
  second = tab.address()
  expect second.starts_with("/?pond=storm-") and tab.is_disabled("Undo")
  tab.click("Ponds")
  tab.click("Storm 4 strokes")
  expect tab.address().starts_with("/?pond=storm-") and tab.address() != second
}

test "the last pond leads round to the first that's unsolved" {
  tab = open_pond("/?pond=15")
  tab.set_reduced_motion(true)
  follow_hints(tab)
  tab.click("Next pond")
  expect tab.address() == "/?pond=1"
}

const no_such_pond = "That link names no pond, so here is another."

test "a damaged link opens the first pond, and says so once" {
  set_time_limit(120s)
  tab = open_pond("/?pond={each("gust-12.", "16", "hail-3", "%20", "%")}")
  expect tab.address() == "/?pond=1" and tab.texts(css("main h2")) == ["Heart"]
  expect tab.is_visible(no_such_pond)
  tab.reload()
  expect not tab.is_visible(no_such_pond)
}

test "an address with no pond, an empty one or a real one gets no notice" {
  tab = open_pond(each("/", "/?pond=", "/?pond=1"))
  expect tab.address() == "/?pond=1" and not tab.is_visible(no_such_pond)
}

test "a damaged link passes over the ponds that are solved" {
  tab = open_pond()
  follow_hints(tab)
  tab.visit("/?pond=1.")
  expect tab.texts(css("main h2")) == ["Daisy"] and tab.is_visible(no_such_pond)
}

fn make_a_pond(tab: BrowserTab) {
  for control in ["Ponds", "Make a pond"] { tab.click(control) }
}

test "Back to play returns to this tab's storm after a reload, whatever another tab has played" {
  set_time_limit(120s)
  tab = open_pond()
  follow_hints(tab)
  tab.visit("/?pond=storm-5")
  for control in ["Hint", "Stroke"] { tab.click(control) }
  make_a_pond(tab)
  stroke_at(open_pond("/?pond=9"), 3, 0, 0)
  for _ in 0..2 { tab.reload() }
  tab.click("Back to play")
  expect tab.address() == "/?pond=storm-5"
  expect status(tab) == two_waiting
}

test "in a tab that has shown no pond, Back to play opens the first unsolved, with no notice" {
  set_time_limit(120s)
  follow_hints(open_pond())
  tab = open_pond("/?workshop")
  tab.click("Back to play")
  expect tab.address() == "/?pond=2" and not tab.is_visible(no_such_pond)
}

// With pond 1 solved, an address with no pond or a damaged one shows pond 2.
const routes: List<(Text, Text)> = [
  ("/?pond=1", "1"),
  ("/?pond=9", "9"),
  ("/?pond=gust-3", "gust-3"),
  ("/?pond={kite_code}", kite_code),
  ("/", "2"),
  ("/?pond=16", "2"),
]

test "wherever two tabs wander, Back to play leads to the pond that its own tab showed last" {
  set_time_limit(180s)
  follow_hints(open_pond())
  tabs = [open_pond("/?workshop"), open_pond("/?workshop")]
  var last_shown: List<Text> = ["2", "2"]
  var rng = random.new(each(1, 2))
  for _ in 0..12 {
    at = rng.below(2)
    tab = tabs[at]
    match rng.below(4) {
      0 => tab.reload()
      1 => {
        for control in ["Ponds", "3. Toadstool"] { tab.click(control) }
        last_shown[at] = "3"
        tab.back()
      }
      else => {
        (address, code) = routes[rng.below(routes.size)]
        tab.visit(address)
        last_shown[at] = code
        if rng.below(2) == 0 { make_a_pond(tab) } else { tab.visit("/?workshop") }
      }
    }

    for number, code in last_shown {
      expect tabs[number].attribute("Back to play", "href") == "?pond={code}"
    }
  }
}

test "a pond that the browser can't remember is forgotten at a reload, as is the one before it" {
  set_time_limit(120s)
  tab = open_pond("/?pond=9")
  tab.set_storage_full(true)
  for control in ["Ponds", "3. Toadstool"] { tab.click(control) }
  make_a_pond(tab)
  expect tab.attribute("Back to play", "href") == "?pond=3" and tab.count(role(:alert)) == 0
  tab.reload()
  tab.click("Back to play")
  expect tab.address() == "/?pond=1" and not tab.is_visible(no_such_pond)
}

test "if the pond that a tab remembers can't be read, Back to play opens the first unsolved" {
  set_time_limit(120s)
  tab = open_pond()
  follow_hints(tab)
  make_a_pond(tab)
  tab.store(:session, "eddies-last-shown", "storm-", is_heard: false)
  tab.reload()
  tab.click("Back to play")
  expect tab.address() == "/?pond=2" and not tab.is_visible(no_such_pond)
}
