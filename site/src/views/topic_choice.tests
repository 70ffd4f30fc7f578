import test_tabs { BrowserTab, BoundingBox, css, open_tab }
import ../driver { move_on }

with test_tabs

fn middle(box: BoundingBox) -> F64 { box.x + box.width / 2.0 }

fn expect_centered(tab: BrowserTab) {
  (buttons, labels) = (tab.bounding_boxes(css(".topics button")), tab.bounding_boxes(css(".topic")))
  expect labels.size == 3
  for at, label in labels { expect (middle(label) - middle(buttons[at])).abs() < 1.0 }
}

test "on a phone each topic is centered in its button, wherever she picks one" {
  set_time_limit(120s)
  tab = open_tab("/")
  tab.resize(each(320, 375), 700)
  tab.click("With the serial comma")
  for _ in 0..6 {
    tab.click("Check")
    move_on(tab)
  }

  expect_centered(tab)
  tab.click("Proofread")
  expect_centered(tab)
  tab.click("An absence")
  tab.click("Check")
  expect_centered(tab)
}
