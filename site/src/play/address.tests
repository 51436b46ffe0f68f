import random
import test_tabs { BrowserTab, css, role }
import ../helpers {
  calm, draft_picture, follow_hints, lost, open_pond, open_workshop, painted_leaves, press_all,
  status, stroke_at, tiles, topped, two_waiting, won,
}
import ../levels/helpers as drafts { address_of, kite, kite_code }

with test_tabs

// This runs the page's JavaScript, whose own numbers would round a seed from 2^53 up.
test "a link with a huge seed opens the pond that it always has" {
  (code, side, target, start) = each(
    (
      "gust-9007199254740993",
      7,
      "...W... .WWRWW. .W.R.W. WRRRRRW .W.R.W. .WWRWW. ...W...",
      "....WR. .WWW.R. .W.R.R. .WRW.WW ..RR.WW .RW.WW. WW.R...",
    ),
    (
      "storm-9223372036854775807",
      8,
      "..O..O.. .OW..WO. OWO..OWO ...OO... ...OO... OWO..OWO .OW..WO. ..O..O..",
      "..W..... .OWOOOO. ..W..O.W .W..OOWO ...OOO.. .....OWO ..OO.WO. .OO..O..",
    ),
  )

  tab = open_pond("/?pond={code}")
  expect tab.address() == "/?pond={code}"
  expect tiles(tab, "#target", side) == target
  expect painted_leaves(tab, side) == start
}

const no_such_pond = "That link names no pond, so here is another."

test "a damaged link opens the first pond, and says so once" {
  set_time_limit(120s)
  tab = open_pond("/?pond={each("gust-12.", "0", "16", "duck", "hail-3", "%20", "%")}")
  expect tab.address() == "/?pond=1" and tab.texts(css("main h2")) == ["Heart"]
  expect tab.is_visible(no_such_pond)
  tab.reload()
  expect not tab.is_visible(no_such_pond)
}

test "a made pond's link that's damaged gets the notice too" {
  set_time_limit(120s)
  link = address_of(kite(name: "<b>Змей</b> & 凧?"))
  tab = open_pond(link)
  for damaged in ["/?pond=m", link[..link.size - 1], "{link}0", link.replace("BwAB", "BwAC")] {
    tab.visit(damaged)
    expect tab.address() == "/?pond=1" and tab.is_visible(no_such_pond)
  }
}

test "an address with no pond, an empty one or a real one gets no notice" {
  tab = open_pond(each("/", "/?pond=", "/?pond=1"))
  expect tab.address() == "/?pond=1" and not tab.is_visible(no_such_pond)
}

test "a damaged link passes over the ponds that are solved" {
  tab = open_pond()
  follow_hints(tab)
  tab.visit("/?pond=1.")
  expect tab.texts(css("main h2")) == ["Daisy"] and tab.is_visible(no_such_pond)
}

fn make_a_pond(tab: BrowserTab) {
  for control in ["Ponds", "Make a pond"] { tab.click(control) }
}

test "the list of ponds opens the workshop, and the game waits behind it" {
  set_time_limit(120s)
  tab = open_pond("/?pond=3")
  stroke_at(tab, 3, 0, 0)
  tab.click("Ponds")
  tab.click("Make a pond")
  expect draft_picture(tab) == topped("") and tab.is_disabled("Undo")
  press_all(tab, "d z r")
  if each(false, true) { tab.back() } else { tab.click("Back to play") }
  expect tab.address() == "/?pond=3" and status(tab) == two_waiting
}

test "a pond that's won stays so when it's chosen again, but opens afresh from the workshop" {
  tab = open_pond()
  stroke_at(tab, 3, 4, 4)
  for control in ["Ponds", "1. Heart, solved"] { tab.click(control) }
  expect status(tab) == won and tab.is_visible("Next pond")
  make_a_pond(tab)
  tab.click("Back to play")
  expect tab.address() == "/?pond=1" and status(tab) == calm(4) and tab.is_disabled("Undo")
}

test "a pond that's opened from the workshop is as it was last saved, by any tab" {
  tab = open_workshop()
  stroke_at(open_pond("/?pond=1"), 3, 0, 0)
  tab.click("Back to play")
  expect status(tab) == lost(8)
}

test "Back to play returns to this tab's storm after a reload, whatever another tab has played" {
  set_time_limit(120s)
  tab = open_pond()
  follow_hints(tab)
  tab.visit("/?pond=storm-5")
  for control in ["Hint", "Stroke"] { tab.click(control) }
  make_a_pond(tab)
  stroke_at(open_pond("/?pond=9"), 3, 0, 0)
  for _ in 0..2 { tab.reload() }
  tab.click("Back to play")
  expect tab.address() == "/?pond=storm-5"
  expect status(tab) == two_waiting
}

test "in a tab that has shown no pond, Back to play opens the first unsolved, with no notice" {
  set_time_limit(120s)
  follow_hints(open_pond())
  tab = open_pond("/?workshop")
  tab.click("Back to play")
  expect tab.address() == "/?pond=2" and not tab.is_visible(no_such_pond)
}

// With pond 1 solved, an address with no pond or a damaged one shows pond 2.
const routes: List<(Text, Text)> = [
  ("/?pond=1", "1"),
  ("/?pond=9", "9"),
  ("/?pond=gust-3", "gust-3"),
  ("/?pond={kite_code}", kite_code),
  ("/", "2"),
  ("/?pond=16", "2"),
]

test "wherever two tabs wander, Back to play leads to the pond that its own tab showed last" {
  set_time_limit(180s)
  follow_hints(open_pond())
  tabs = [open_pond("/?workshop"), open_pond("/?workshop")]
  var last_shown: List<Text> = ["2", "2"]
  var rng = random.new(each(1, 2))
  for _ in 0..12 {
    at = rng.below(2)
    tab = tabs[at]
    match rng.below(4) {
      0 => tab.reload()
      1 => {
        for control in ["Ponds", "3. Toadstool"] { tab.click(control) }
        last_shown[at] = "3"
        tab.back()
      }
      else => {
        (address, code) = routes[rng.below(routes.size)]
        tab.visit(address)
        last_shown[at] = code
        if rng.below(2) == 0 { make_a_pond(tab) } else { tab.visit("/?workshop") }
      }
    }

    for number, code in last_shown {
      expect tabs[number].attribute("Back to play", "href") == "?pond={code}"
    }
  }
}

test "a pond that the browser can't remember is forgotten at a reload, as is the one before it" {
  set_time_limit(120s)
  tab = open_pond("/?pond=9")
  tab.set_storage_full(true)
  for control in ["Ponds", "3. Toadstool"] { tab.click(control) }
  make_a_pond(tab)
  expect tab.attribute("Back to play", "href") == "?pond=3" and tab.count(role(:alert)) == 0
  tab.reload()
  tab.click("Back to play")
  expect tab.address() == "/?pond=1" and not tab.is_visible(no_such_pond)
}

test "if the pond that a tab remembers can't be read, Back to play opens the first unsolved" {
  set_time_limit(120s)
  tab = open_pond()
  follow_hints(tab)
  make_a_pond(tab)
  tab.store(:session, "eddies-last-shown", "storm-", is_heard: false)
  tab.reload()
  tab.click("Back to play")
  expect tab.address() == "/?pond=2" and not tab.is_visible(no_such_pond)
}
