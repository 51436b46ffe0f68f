import random
import test_tabs { BrowserTab, css, role, wait }
import ../helpers {
  aim_at, calm, follow_hints, forecast, let_water_rest, lost, open_draft, open_pond, painted_leaves,
  press_all, status, status_after, stroke_at, two_waiting, warning, won,
}
import ../levels/helpers as drafts { kite, kite_code }
import ../levels/level { clockwise }

with test_tabs

test "a reload in the middle of a turn brings the game back at rest, until it's won" {
  set_time_limit(120s)
  tab = open_pond("/?pond=9")
  aim_at(tab, 3, 4, 4)
  tab.pointer_down()
  tab.pointer_up()
  tab.hover("Ponds")
  expect status(tab) == "The water is turning…"
  tab.reload()
  expect status(tab) == two_waiting and tab.is_visible("3 by 3 paddle, 2 left")
  expect forecast(tab) == "Forecast 11 out of place"
  expect tab.address() == "/?pond=9"
  tab.click("Counterclockwise")
  stroke_at(tab, 3, 2, 3)
  stroke_at(tab, 3, 3, 1)
  expect status(tab) == won
  expect tab.stored_keys(:local) == ["eddies-progress"]
  tab.reload()
  expect status(tab) == calm(17) and tab.is_disabled("Undo")
  tab.click("Ponds")
  expect tab.is_visible("9. Fox, solved")
}

test "each pond keeps its own moves, as the last move, undo or restart left them" {
  set_time_limit(120s)
  tab = open_pond("/?pond=5")
  stroke_at(tab, 3, 3, 2)
  expect status_after(tab, "Drift") == calm(6)
  tab.click("Ponds")
  tab.click("3. Toadstool")
  stroke_at(tab, 3, 0, 0)
  tab.back()
  expect status(tab) == calm(6)
  expect status_after(tab, "Undo") == two_waiting
  tab.reload()
  expect status(tab) == two_waiting
  tab.click("Restart")
  tab.reload()
  expect status(tab) == calm(13) and tab.is_disabled("Undo")
  tab.forward()
  expect status(tab) == two_waiting and tab.is_visible("3 by 3 paddle, 1 left")
}

test "a lost game is kept, so that its last stroke can be undone" {
  set_time_limit(120s)
  tab = open_pond()
  stroke_at(tab, 3, 0, 0)
  if each(false, true) {
    tab.visit("/?pond=2")
    tab.click("Ponds")
    tab.click("1. Heart")
  } else {
    tab.reload()
  }

  expect status(tab) == lost(8)
  expect tab.is_enabled("Try again")
  wait(400ms)
  expect painted_leaves(tab, 7) == "RW..RR. RRRRRRR RWRRRRR RRRRRRR .RRR... ..RRRR. ...RR.."
  expect status_after(tab, "Undo") == calm(4)
}

test "a game comes back with a paddle that's left, and without its aim or its hint" {
  tab = open_pond("/?pond=7")
  press_all(tab, "h enter h")
  expect status(tab).starts_with("Hint") and tab.is_visible("Stroke")
  tab.reload()
  expect status(tab) == two_waiting and not tab.is_visible("Stroke")
  expect tab.attribute("3 by 3 paddle, 1 left", "aria-pressed") == "true"
}

test "undoing a win keeps the moves before it, and the pond stays solved" {
  tab = open_pond("/?pond=3")
  follow_hints(tab)
  tab.click("Undo")
  tab.reload()
  expect status(tab) == two_waiting
  tab.click("Ponds")
  expect tab.is_visible("3. Toadstool, solved")
}

// Columns and rows count from 0 here, as they do in what's saved.
fn saved_stroke(size: Int, left: Int, top: Int, spin: Str = "clockwise") -> Text {
  json.fill(`{"stroke": {"left": ?, "top": ?, "size": ?, "spin": ?}}`, left, top, size, spin)
}

fn saved_game(moves: [Text]) -> Text { "\{\"moves\": [{moves.join(", ")}]}" }

test "saved moves that are damaged, refused or winning open the start, and touch nothing else" {
  set_time_limit(120s)
  tab = open_pond()
  follow_hints(tab)
  tab.visit("/?pond=3")
  stroke_at(tab, 3, 0, 0)
  first = saved_stroke(3, 4, 4)
  tab.store(:local, "eddies-moves/drawn/Fox", saved_game([first, `"drift"`]))
  tab.visit("/?pond=9")
  expect status(tab) == calm(11) and tab.is_visible("3 by 3 paddle, 2 left")
  rest = [
    saved_stroke(3, 2, 3, spin: "counterclockwise"),
    saved_stroke(3, 3, 1, spin: "counterclockwise"),
  ]
  for text in [
    saved_game([saved_stroke(5, 0, 0)]),
    saved_game([saved_stroke(3, 5, 0)]),
    saved_game([`"drift"`, first]),
    saved_game([first] + rest),
    saved_game([first, `"drift"`, `"drift"`]),
    saved_game([first, saved_stroke(3, Int.max_value(), 0)]),
    saved_game([first, saved_stroke(1, 0, 0)]),
    saved_game([first, `"splash"`]),
    `{"moves": [`,
  ] {
    tab.store(:local, "eddies-moves/drawn/Fox", text)
    tab.reload()
    expect status(tab) == calm(17) and tab.is_visible("3 by 3 paddle, 3 left")
  }

  tab.click("Ponds")
  expect tab.texts(css(".ponds .solved")) == ["Heart"]
  tab.click("3. Toadstool")
  expect status(tab) == two_waiting
}

test "tabs keep to their own games, and on one pond the last change is kept" {
  set_time_limit(120s)
  (first, second, other) = (open_pond("/?pond=5"), open_pond("/?pond=5"), open_pond("/?pond=3"))
  stroke_at(first, 3, 3, 2)
  stroke_at(other, 3, 0, 0)
  expect status_after(first, "Drift") == calm(6)
  expect status(second) == calm(13)

  // With no move to take back, these aren't changes.
  press_all(second, "z r d")
  first.reload()
  expect status(first) == calm(6)
  stroke_at(second, 3, 3, 2)
  expect status(first) == calm(6)
  for tab in [first, other] {
    tab.reload()
    expect status(tab) == two_waiting
  }
}

test "a swap changes only its own tab's game, and one that isn't saved leaves no older order" {
  set_time_limit(120s)
  tab = open_pond()
  moves = [saved_stroke(4, 3, 1, spin: "counterclockwise"), saved_stroke(3, 2, 2)]
  tab.store(:local, "eddies-moves/drawn/Duckling", saved_game(moves))
  tab.visit("/?pond=7")
  other = open_pond("/?pond=7")
  expect status_after(tab, "Swap") == lost(12)
  expect status(other) == lost(9)
  other.reload()
  expect status(other) == lost(12)
  tab.set_storage_full(true)
  expect status_after(tab, "Swap") == lost(9)
  expect tab.texts(role(:alert)) == [warning]
  tab.reload()
  expect status(tab) == calm(15)
}

// Opens a gust, and makes one stroke there.
fn stir_gust(tab: BrowserTab, seed: Int) {
  tab.visit("/?pond=gust-{seed}")
  press_all(tab, "left enter")
}

fn kept_gusts(tab: BrowserTab) -> List<Int> {
  seeds =
    tab.stored_keys(:local).filter_map(key => key.strip_prefix("eddies-moves/wild/gust-")?.to_int())
  seeds.sorted()
}

test "a wild pond is kept until twenty others have changed since, though it's looked at" {
  set_time_limit(180s)
  tab = open_pond("/?pond=3")
  stroke_at(tab, 3, 0, 0)
  tab.visit("/?pond=gust-12")
  stroke_at(tab, 4, 2, 3)
  tab.click("Drift")
  for seed in 101..=119 { stir_gust(tab, seed) }
  tab.visit("/?pond=gust-12")
  wait(400ms)
  expect status(tab) == "4 eddies will turn on your next move."
  expect painted_leaves(tab, 7) == "...W... ..VO.O. .WV.... WWWWWWW ..W.VO. .OV.W.. ...WW.."
  stir_gust(tab, 120)
  expect kept_gusts(tab) == List.filled_by(20, at => 101 + at)
  tab.visit("/?pond=gust-12")
  expect status(tab) == calm(15) and tab.is_disabled("Undo")
  tab.visit("/?pond=3")
  expect status(tab) == two_waiting
}

test "a made pond has one of the same twenty places, and stays in My ponds when it loses that" {
  set_time_limit(180s)
  tab = open_draft(kite())
  tab.click("Finish")
  stroke_at(tab, 4, 0, 0)
  for seed in 101..=119 { stir_gust(tab, seed) }
  tab.visit("/?pond={kite_code}")
  expect status(tab) == two_waiting
  stir_gust(tab, 120)
  tab.click("Ponds")
  tab.click("Kite")
  expect status(tab) == calm(8) and tab.is_disabled("Undo")
  stroke_at(tab, 4, 0, 0)
  expect kept_gusts(tab) == List.filled_by(19, at => 102 + at)
}

// Gusts 1 to 20 each have a stroke and a drift, and changed in that order.
fn open_with_twenty_gusts() -> BrowserTab {
  tab = open_pond()
  for seed in 1..=20 {
    moves = "[{saved_stroke(3, 0, 0)}, \"drift\"]"
    tab.store(:local, "eddies-moves/wild/gust-{seed}", "\{\"moves\": {moves}, \"serial\": {seed}}")
  }

  tab
}

fn seeds_to(last: Int, but: [Int]) -> List<Int> {
  List.filled_by(last, at => at + 1).filter(seed => not but.has(seed))
}

test "an undo makes a wild pond the latest, and a drawn pond takes no place among them" {
  tab = open_with_twenty_gusts()
  stroke_at(tab, 3, 0, 0)
  tab.visit("/?pond=gust-1")
  tab.click("Undo")
  expect kept_gusts(tab) == seeds_to(20, [])
  stir_gust(tab, 21)
  expect kept_gusts(tab) == seeds_to(21, [2])
}

test "a swap makes a wild pond the latest, and an X that's refused doesn't" {
  set_time_limit(120s)
  tab = open_with_twenty_gusts()
  moves = saved_game([saved_stroke(3, 0, 0), saved_stroke(4, 1, 1)])
  tab.store(:local, "eddies-moves/wild/gust-7", moves)
  for seed in [7, 1] {
    tab.visit("/?pond=gust-{seed}")
    tab.press("x")
  }

  stir_gust(tab, 21)
  expect kept_gusts(tab) == seeds_to(21, [1])
}

test "a wild pond that's restarted, won or unreadable isn't one of the twenty" {
  set_time_limit(120s)
  tab = open_with_twenty_gusts()
  tab.set_reduced_motion(true)
  tab.visit("/?pond=gust-7")
  tab.click("Restart")
  tab.visit("/?pond=gust-23")
  follow_hints(tab)
  expect kept_gusts(tab) == seeds_to(20, [7])
  tab.store(:local, "eddies-moves/wild/gust-9", "7")
  for seed in [21, 22] { stir_gust(tab, seed) }
  expect kept_gusts(tab) == seeds_to(22, [7, 9])
}

test "a wild pond is kept even if another's serial is as high as can be" {
  tab = open_with_twenty_gusts()
  tab.store(:local, "eddies-moves/wild/gust-5", `{"moves": [], "serial": 9223372036854775807}`)
  stir_gust(tab, 21)
  expect kept_gusts(tab) == seeds_to(21, [1])
}

test "if nothing can be saved, play goes on, with one warning until a save has worked" {
  set_time_limit(120s)
  tab = open_pond("/?pond=9")
  tab.set_storage_full(true)
  press_all(tab, "h enter d")
  expect tab.texts(role(:alert)) == [warning]
  tab.click("Dismiss")
  press_all(tab, "z r h enter d")
  let_water_rest(tab)
  expect status(tab) == calm(11) and tab.texts(role(:alert)).is_empty()
  tab.set_storage_full(false)
  tab.press("z")
  expect open_pond("/?pond=9").is_visible(two_waiting)
  tab.set_storage_full(true)
  tab.press("d")
  expect tab.texts(role(:alert)) == [warning]

  // A win that can't be saved doesn't add a second.
  press_all(tab, "z h enter h enter")
  expect tab.is_disabled("Hint") and tab.texts(role(:alert)) == [warning]
}

test "a pond whose last change wasn't saved opens from its start, and the others as they were" {
  set_time_limit(120s)
  tab = open_with_twenty_gusts()
  tab.visit("/?pond=5")
  stroke_at(tab, 3, 3, 2)
  tab.set_storage_full(true)
  tab.click("Drift")
  tab.reload()
  expect status(tab) == calm(13) and tab.is_disabled("Undo")
  tab.set_storage_full(true)
  stir_gust(tab, 21)
  expect tab.texts(role(:alert)) == [warning] and kept_gusts(tab) == seeds_to(20, [])
}

type Spot = heart | toadstool | breeze
type Deed = stroke | drift | undo | restart | lift | reload | visit(Spot)

const deeds: List<Deed> = [
  :stroke, :stroke, :stroke, :drift, :undo, :restart, :lift, :reload, :reload, :visit(:heart),
  :visit(:toadstool), :visit(:breeze),
]

table code_of(spot: Spot) -> Str {
  :heart     => "1"
  :toadstool => "3"
  :breeze    => "breeze-5"
}

fn puzzle_of(spot: Spot) -> Puzzle {
  (Place.parse(code_of(spot)) else panic("each spot is a pond")).level().puzzle()
}

// The model is a map of whole games, with no text and no replay. These strokes win no pond.
test "whatever two tabs do in turn, each shows its own game, or else the last that was changed" {
  set_time_limit(180s)
  tabs = [open_pond("/?pond=3"), open_pond("/?pond=3")]
  var shown = List.filled(2, (Spot.toadstool, Game(puzzle_of(:toadstool))))
  var latest = Map<Spot, Game>()
  var rng = random.new(each(1, 2))
  for _ in 0..40 {
    (at, deed) = (rng.below(2), deeds[rng.below(deeds.size)])
    tab = tabs[at]
    var spot = shown[at].0, game = copy shown[at].1
    match deed {
      :stroke => {
        aim_at(tab, 3, 0, 0)
        tab.press_in(css("#pond"), "enter")
        tab.hover("Ponds")
        _ = game.play(clockwise(3, 0, 0))
      }
      :drift => {
        tab.press("d")
        _ = game.play(:drift)
      }
      :undo => {
        tab.press("z")
        game.undo()
      }
      :restart => {
        tab.press("r")
        game.restart()
      }
      :lift => press_all(tab, "up escape")
      :reload => tab.reload()
      :visit(other) => {
        tab.visit("/?pond={code_of(other)}")
        spot = other
      }
    }

    if deed is :reload | :visit(_) {
      game = latest.get(spot) else Game(puzzle_of(spot))
    } else if game != shown[at].1 {
      latest[spot] = game
    }

    shown[at] = (spot, game)
    for number, (_, expected) in shown { expect_game(tabs[number], expected) }
  }
}

fn expect_game(tab: BrowserTab, game: Game) {
  misplaced = game.forecast(:drift).misplaced_count(game.puzzle.target)
  expect forecast(tab) == "Forecast {misplaced} out of place"
  expect tab.is_visible("3 by 3 paddle, {game.strokes_left()} left")
  expect tab.is_disabled("Drift") == game.water().is_calm()
}
