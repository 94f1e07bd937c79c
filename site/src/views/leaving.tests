import test_tabs { BrowserTab, css, open_tab }

with test_tabs

fn start_over_in(tab: BrowserTab) {
  tab.click("Start over")
  tab.click("Erase my progress")
}

test "starting over on the first problem puts away its typo messages and hints" {
  tab = open_tab("/")
  tab.click("Show a hint")
  tab.type("Transfer into tube A", "abc")
  tab.click("Run the plan")
  marks = [".typo", "[aria-invalid=true]", ".hint"]
  expect marks.map(it => tab.count(css(it))) == [2, 2, 1]
  start_over_in(tab)
  expect tab.value("Transfer into tube A") == "" and tab.value("Water in tube A") == ""
  expect marks.map(it => tab.count(css(it))) == [0, 0, 0]
}
