import test_tabs { BrowserTab, css }
import ../helpers { follow_hints, open_pond, status, stroke_at, won }

with test_tabs

fn saved_names(tab: BrowserTab) -> List<Text> {
  text = tab.stored(:local, "eddies-progress") else return []
  json.try_decode<Progress>(text)?.solved else []
}

test "a pond that couldn't be saved is saved when it's won again" {
  tab = open_pond()
  tab.set_reduced_motion(true)
  tab.set_storage_full(true)
  follow_hints(tab)
  expect tab.is_visible("Your changes couldn't be saved on this device.")
  tab.set_storage_full(false)
  tab.click("Restart")
  follow_hints(tab)
  expect saved_names(tab) == ["Heart"]
}

// What comes between a first win and a second. The page doesn't hear of the last three.
type Mishap = nothing | first_save_fails | erased | damaged | saved_by_another_tab

test "whatever came before, a win is saved once, and no pond that was saved is lost" {
  set_time_limit(120s)
  mishap = each(Mishap.all)
  (link, name) = each(("1. Heart, solved", "Heart"), ("2. Daisy", "Daisy"))
  tab = open_pond()
  tab.set_reduced_motion(true)
  tab.set_storage_full(mishap == :first_save_fails)
  follow_hints(tab)
  tab.set_storage_full(false)
  tab.click("Restart")
  tab.click("Ponds")
  tab.click(link)
  match mishap {
    :nothing | :first_save_fails => {}
    :erased => tab.store(:local, "eddies-progress", none, is_heard: false)
    :damaged => tab.store(:local, "eddies-progress", `{"solved": 7`, is_heard: false)
    :saved_by_another_tab =>
      tab.store(:local, "eddies-progress", `{"solved": ["Heart", "Daisy", "Owl"]}`, is_heard: false)
  }

  earlier = saved_names(tab)
  follow_hints(tab)

  // A slot leaves text that it can't read until it has something new to save, and then saves all.
  if mishap == :damaged and name == "Heart" {
    expect tab.stored(:local, "eddies-progress") == `{"solved": 7`
    tab.click("Next pond")
    follow_hints(tab)
    expect saved_names(tab) == ["Heart", "Daisy"]
    return
  }

  now = saved_names(tab)
  for kept in earlier + [name] { expect now.count(it => it == kept) == 1 }
  expect now.all(it => earlier.has(it) or it == "Heart" or it == name)
}

test "a pond isn't saved until its last move is made, though it's hinted at and forecast" {
  tab = open_pond("/?pond=3")
  for target in ["Hint", "Stroke", "Hint"] { tab.click(target) }
  expect tab.is_visible("all in place") and saved_names(tab).is_empty()
  tab.click("Stroke")
  expect saved_names(tab) == ["Toadstool"]
}

test "a pond that's missed isn't counted as solved" {
  tab = open_pond()
  stroke_at(tab, 3, 0, 0)
  tab.click("Ponds")
  expect tab.is_visible("0 of 15 solved. Play them in any order.")
}

test "two tabs add to the same progress" {
  (first, second) = (open_pond(), open_pond("/?pond=6"))
  stroke_at(first, 3, 4, 4)
  stroke_at(second, 4, 0, 3)
  first.click("Ponds")
  expect first.is_visible("2 of 15 solved. Play them in any order.")
}

test "saved progress that's damaged, or storage that's full, doesn't stop the game" {
  tab = open_pond()
  tab.store(:local, "eddies-progress", "\{\"solved\": 7")
  tab.reload()
  tab.set_storage_full(true)
  stroke_at(tab, 3, 4, 4)
  expect status(tab) == won
  tab.click("Next pond")
  expect tab.texts(css("main h2")) == ["Daisy"]
}

test "the next pond is the first unsolved one after this, though an earlier one is unsolved too" {
  tab = open_pond("/?pond=6")
  tab.store(:local, "eddies-progress", `{"solved": ["Duckling"]}`)
  stroke_at(tab, 4, 0, 3)
  tab.click("Next pond")
  expect tab.address() == "/?pond=8"
}
