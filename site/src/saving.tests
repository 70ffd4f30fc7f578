// What becomes of saved work that this version of the page didn't write.
import test_tabs { BrowserTab, css }
import ./driver { open_at_list, storage_key }

with test_tabs

// Makes a mistake, and comes back to find that some of the saved text has been replaced.
fn come_back_after(change: (Str, Str)) -> BrowserTab {
  tab = open_at_list()
  tab.click("Check")
  saved = tab.stored(:local, storage_key) else panic("nothing is saved")
  expect saved.contains(change.0)
  tab.store(:local, storage_key, saved.replace(change.0, change.1))
  tab.reload()
  tab
}

fn start_over(tab: BrowserTab) {
  tab.click("Office style")
  tab.click("Start over")
  tab.click("Erase it all")
}

test "starting over erases answers that had been set aside as unreadable" {
  set_time_limit(120s)
  tab = come_back_after(("\"trip\"", "\"concert\""))
  tab.click("With the serial comma")
  start_over(tab)
  expect tab.stored(:local, "{storage_key}.unread") is none
}

const changes: List<(Str, Str)> = [
  ("\"seed\"", "\"seed\""),
  // A later version of the page has a field, or a topic, that this one doesn't know.
  ("\"seed\"", "\"mood\": 1, \"seed\""),
  ("\"trip\"", "\"concert\""),
  // The text breaks a type's claim, or isn't JSON.
  ("\"slip_count\":1", "\"slip_count\":0"),
  ("}", ""),
]

test "starting over leaves nothing of the page's in the browser, and takes nothing else" {
  set_time_limit(120s)
  tab = come_back_after(changes[each(0..changes.size)])
  neighbors: List<Text> = ["another-page", "{storage_key}-2"]
  for key in neighbors { tab.store(:local, key, "kept") }
  if not tab.is_visible("Office style") { tab.click("With the serial comma") }
  start_over(tab)
  expect tab.stored_keys(:local).sorted() == neighbors
  expect tab.count(css(".sample")) == 2
}

test "starting over reaches another tab" {
  set_time_limit(120s)
  tab = come_back_after(changes[0])
  other = test_tabs.open_tab("/")
  expect other.texts(css("#result")) == ["2 things to fix"]
  start_over(tab)
  other.click("With the serial comma")
  expect other.is_visible("Check") and tab.is_visible("Check")
}

test "a writer whose work can't be read is told so, before anything takes its place" {
  tab = come_back_after(("\"trip\"", "\"concert\""))
  expect tab.count(css("[role=alert]"), showing: "couldn’t be read") == 1
  expect (tab.stored(:local, storage_key) else "").contains("concert")
}

test "she either gets her work back or is warned, and is never warned for nothing" {
  set_time_limit(120s)
  tab = come_back_after(changes[each(0..changes.size)])
  is_back = tab.texts(css("#result")) == ["2 things to fix"]
  expect tab.count(css(".unreadable")) == if is_back { 0 } else { 1 }
  if not is_back { tab.click("With the serial comma") }
  expect tab.count(css(".unreadable")) == 0
  start_over(tab)
  expect tab.count(css(".unreadable")) == 0
  tab.reload()
  expect tab.count(css(".unreadable")) == 0 and tab.is_visible("With the serial comma")
}
