// What becomes of saved work that this version of the page didn't write.
import test_tabs { BrowserTab, css }
import ./driver { open_at, storage_key }
import ./grammar/phrase { clause }
import ./phrasebook/patterns { list }

with test_tabs

// Makes a mistake, and comes back to find that some of the saved text has been replaced.
fn come_back_after(change: (Str, Str)) -> BrowserTab {
  tab = open_at(list(clause("", "bring"), ["pens", "glue", "tape"]).wordings[0])
  tab.click("Check")
  saved = tab.stored(:local, storage_key) else panic("nothing is saved")
  expect saved.contains(change.0)
  tab.store(:local, storage_key, saved.replace(change.0, change.1))
  tab.reload()
  tab
}

fn start_over(tab: BrowserTab) {
  tab.click("Office style")
  tab.click("Start over")
  tab.click("Erase it all")
}

test "starting over erases answers that had been set aside as unreadable" {
  set_time_limit(120s)
  tab = come_back_after(("\"trip\"", "\"concert\""))
  tab.click("With the serial comma")
  start_over(tab)
  expect tab.stored(:local, "{storage_key}.unread") is none
}
