import test_tabs { BrowserTab, css, open_tab, wait }
import ../notation
import ../page_helpers { write_plan }

with test_tabs

const four_tubes: List<(Int, Int)> = [(20, 180), (50, 150), (60, 140), (70, 130)]

fn written(tab: BrowserTab) -> List<Text> {
  List.filled_by(tab.count(css(".step .letter")), i => {
    tube = notation.vessel(i + 1)
    tab.value("Transfer into {tube}") + " + " + tab.value("Water in {tube}")
  })
}

test "a double click on Remove takes one tube, and a later click takes another" {
  tab = open_tab("/")
  write_plan(tab, four_tubes)
  tab.double_click("Remove tube B")
  expect written(tab) == ["20 + 180", "60 + 140", "70 + 130"]
  wait(2s)
  tab.click("Remove tube B")
  expect written(tab) == ["20 + 180", "70 + 130"]
}

type Gesture = click | double_click | two_clicks(Gap) | enter | space
type Gap = Int where 0 <= it < 1000
type Gestures = List<(Gesture, u8)> where it.size <= 4

test "each gesture on Remove takes just the tube that she aimed at" (gestures: Gestures) {
  tab = open_tab("/")
  write_plan(tab, four_tubes + [(80, 120)])
  var expected = written(tab)
  for (gesture, aim) in gestures {
    // A double click on the last tube needs a real layout, so that's in the next test.
    at = aim % (expected.size - if gesture == :double_click { 1 } else { 0 })
    button = "Remove {notation.vessel(at + 1)}"
    _ = expected.remove(at)
    match gesture {
      :click => tab.click(button)
      :double_click => tab.double_click(button)
      :two_clicks(gap) => {
        tab.click(button)
        wait(Duration.from_ms(gap))
        if tab.is_visible(button) and tab.is_enabled(button) { tab.click(button) }
      }
      :enter => tab.press_in(button, "enter")
      :space => tab.press_in(button, "space")
    }

    expect written(tab) == expected
    wait(1s)
  }
}

test "a double click on Remove does nothing more, whatever moves under the pointer" {
  set_time_limit(120s)
  tab = open_tab("/")
  tab.resize(each(360, 1280), 900)
  write_plan(tab, four_tubes)

  // A typo message goes with the first click, so all the rows below it move.
  if each(false, true) {
    tab.type("Water in tube A", "18o")
    tab.click("Run the plan")
  }

  at = each(0..4)
  var expected = written(tab)
  _ = expected.remove(at)
  tab.double_click("Remove {notation.vessel(at + 1)}")
  expect written(tab) == expected and tab.count(css(".playing, .typo")) == 0

  // Asking about layout makes this run in Chromium, where a click hits what's under the pointer.
  expect not tab.overflows_horizontally(css("html"))
}

test "keys, clicks a second apart and clicks on different tubes each remove a tube" {
  tab = open_tab("/")
  write_plan(tab, four_tubes + [(80, 120)])
  tab.click("Remove tube E")
  tab.click("Remove tube A")
  wait(1s)
  tab.click("Remove tube A")
  expect written(tab) == ["60 + 140", "70 + 130"]
  write_plan(tab, four_tubes)
  tab.click("Remove tube B")
  tab.press_in("Remove tube B", "enter")
  tab.press_in("Remove tube B", "space")
  expect written(tab) == ["20 + 180"]
}
