import test_tabs { BrowserTab, css, open_tab, wait }
import ../notation
import ../page_helpers { write_plan }

with test_tabs

const four_tubes: List<(Int, Int)> = [(20, 180), (50, 150), (60, 140), (70, 130)]

fn written(tab: BrowserTab) -> List<Text> {
  List.filled_by(tab.count(css(".step .letter")), i => {
    tube = notation.vessel(i + 1)
    tab.value("Transfer into {tube}") + " + " + tab.value("Water in {tube}")
  })
}

test "a double click on Remove takes one tube, and a later click takes another" {
  tab = open_tab("/")
  write_plan(tab, four_tubes)
  tab.double_click("Remove tube B")
  expect written(tab) == ["20 + 180", "60 + 140", "70 + 130"]
  wait(2s)
  tab.click("Remove tube B")
  expect written(tab) == ["20 + 180", "70 + 130"]
}
