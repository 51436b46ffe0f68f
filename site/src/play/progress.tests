import test_tabs { BrowserTab }
import ../helpers { follow_hints, open_pond }

with test_tabs

fn saved_names(tab: BrowserTab) -> List<Text> {
  text = tab.stored(:local, "eddies-progress") else return []
  json.try_decode<Progress>(text)?.solved else []
}

test "a pond that couldn't be saved is saved when it's won again" {
  tab = open_pond()
  tab.set_reduced_motion(true)
  tab.set_storage_full(true)
  follow_hints(tab)
  expect tab.is_visible("Your changes couldn't be saved on this device.")
  tab.set_storage_full(false)
  tab.click("Restart")
  follow_hints(tab)
  expect saved_names(tab) == ["Heart"]
}
