import json
import test_tabs { BrowserTab, css }
import ../helpers {
  calm, follow_hints, lost, make_moves, open_pond, painted_leaves, status, stroke_at, tiles,
  two_waiting, won,
}
import ./course
import ./helpers as drafts { address_of, drafted, kite, kite_code, kite_moves, kite_picture }
import ./level { clockwise }

with test_tabs

test "the kite's link opens it in a browser with nothing saved, and it plays like any other" {
  set_time_limit(120s)
  tab = open_pond("/?pond={kite_code}")
  expect tab.texts(css("hgroup > *")) == ["Made by hand", "Kite"]
  expect tab.texts(css("[aria-label=Paddle] button")) == ["3×3 1 left", "4×4 1 left"]
  expect tiles(tab, "#target", 7) == kite_picture
  expect painted_leaves(tab, 7) == "...WG.. ..ROG.. .RVGGO. ...RV.. ...V... ...W... ..W...."
  expect status(tab) == calm(8)
  expect tab.stored_keys(:local).is_empty()
  make_moves(tab, kite_moves[..1])
  tab.click("Drift")
  tab.reload()
  expect status(tab) == calm(7)
  expect tab.address() == "/?pond={kite_code}"
  stroke_at(tab, 4, 1, 0)
  expect status(tab) == won
  tab.click("Restart")
  make_moves(tab, kite_moves[..1])
  tab.click("Clockwise")
  stroke_at(tab, 4, 1, 0)
  expect status(tab) == lost(9)
}

test "winning an exact copy of a drawn pond leaves that pond's moves and mark alone" {
  set_time_limit(120s)
  tab = open_pond("/?pond=1")
  stroke_at(tab, 3, 0, 0)
  tab.visit(address_of(drafted("Heart", course.levels[0].drawing, [clockwise(3, 4, 4)])))
  expect status(tab) == calm(4) and tab.is_disabled("Undo")
  stroke_at(tab, 3, 4, 4)
  expect status(tab) == won
  tab.click("Ponds")
  expect tab.is_visible("0 of 15 solved. Play them in any order.")
  tab.click("Close")
  tab.click("Next pond")
  expect tab.address() == "/?pond=1"
  expect status(tab) == lost(8)
}

test "a made pond leads to the first unsolved drawn pond, or else a gust" {
  set_time_limit(120s)
  (solved, next) = each((2, "/?pond=3"), (15, "/?pond=gust-"))
  tab = open_pond("/?pond={kite_code}")
  names = course.levels[..solved].map(level => level.name)
  tab.store(:local, "eddies-progress", json.fill(`{"solved": ?}`, names))
  tab.set_reduced_motion(true)
  follow_hints(tab)
  expect status(tab) == won
  tab.click("Next pond")
  expect tab.address().starts_with(next)
}

test "made ponds that differ in name, picture or moves keep separate games" {
  set_time_limit(120s)
  tab = open_pond("/?pond={kite_code}")
  make_moves(tab, kite_moves[..1])
  for other in [
    kite(name: "kite"),
    drafted("Kite", kite_picture.replace("..W....", "..W...V"), kite_moves),
    drafted("Kite", kite_picture, kite_moves.filter(move => move != :drift)),
  ] {
    tab.visit(address_of(other))
    expect tab.is_visible("Made by hand") and tab.is_disabled("Undo")
  }

  tab.visit("/?pond={kite_code}")
  expect status(tab) == two_waiting
}

test "a name is shown as plain text" {
  set_time_limit(120s)
  name = "<b>Змей</b> & 凧?"
  tab = open_pond(address_of(kite(name: name)))
  expect tab.texts(css("main h2")) == [name] and tab.count(css("main h2 *")) == 0
  expect tab.title() == "{name} · Eddies of Eddies"
}
