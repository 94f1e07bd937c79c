import test_tabs { css }
import ../page_helpers { open_with, two_targets }

with test_tabs

test "hints come one at a time, and are put away for the next problem" {
  tab = open_with(two_targets)
  expect tab.count(css(".hint")) == 0
  tab.click("Show a hint")
  expect tab.texts(css(".hint p"))[0].ends_with("500 ÷ 50 = 10 and 500 ÷ 5 = 100.")
  tab.click("Show another hint")
  expect tab.texts(css(".hint p"))[1]
    .starts_with("One tube can make a factor of at most 500 ÷ 20 = 25.")
  tab.click("Show another hint")
  expect tab.texts(css(".hint .reading")) == ["70 µL", "70 − 25 = 45 µL"]
  expect not tab.is_visible("Show another hint")
  tab.click("Skip this problem")
  expect tab.count(css(".hint")) == 0 and tab.is_visible("Show a hint")
}
