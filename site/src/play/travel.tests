import test_tabs { css, wait }
import ../helpers { follow_hints, open_pond, status, tiles, won }

with test_tabs

test "the hints win a wild pond, which isn't saved, and leads to new ones in the same weather" {
  tab = open_pond("/?pond=storm-9223372036854775807")
  tab.set_reduced_motion(true)
  follow_hints(tab)
  expect status(tab) == won
  expect tab.stored(:local, "eddies-progress") is none
  tab.click("Next pond")
  second = tab.address()
  expect second.starts_with("/?pond=storm-") and tab.is_disabled("Undo")
  tab.click("Ponds")
  tab.click("Storm 4 strokes")
  expect tab.address().starts_with("/?pond=storm-") and tab.address() != second
}

test "the last pond leads round to the first that's unsolved" {
  tab = open_pond("/?pond=15")
  tab.set_reduced_motion(true)
  follow_hints(tab)
  tab.click("Next pond")
  expect tab.address() == "/?pond=1"
}

test "solving every pond leads to wild water" {
  set_time_limit(180s)
  tab = open_pond()
  tab.set_reduced_motion(true)
  for number in 1..=15 {
    expect tab.is_visible("Pond {number} of 15")
    follow_hints(tab)
    if number == 15 {
      expect status(tab).ends_with("every picture is whole. Wild water lies ahead.")
    }

    tab.click("Next pond")
  }

  expect tab.texts(css("main h2")) == ["Gust"]
}

test "a wild pond's link opens the same pond for a friend" {
  tab = open_pond()
  tab.click("Ponds")
  tab.click("Breeze 2 strokes")
  wait(400ms)
  tab.set_allowed(:clipboard_read, true)
  tab.click("Copy link")
  expect tab.is_visible("The link to this pond is copied.")
  expect tab.address().starts_with("/?pond=breeze-")
  expect (tab.copied() else "").starts_with("http")
    and (tab.copied() else "").ends_with(tab.address())
  friend = open_pond(tab.address())
  expect tiles(friend, "#target", 7) == tiles(tab, "#target", 7)
  expect tiles(friend, "#forecast", 7) == tiles(tab, "#forecast", 7)
}
