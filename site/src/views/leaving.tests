import test_tabs { BrowserTab, css, open_tab }
import ../helpers { figures_for, three_in_ten }
import ../minimum { Minimum }
import ../page_helpers { enter_job, in_a_job, run_plan, topic, write_plan }

with test_tabs

fn start_over_in(tab: BrowserTab) {
  tab.click("Start over")
  tab.click("Erase my progress")
}

test "starting over on the first problem puts away its typo messages and hints" {
  tab = open_tab("/")
  tab.click("Show a hint")
  tab.type("Transfer into tube A", "abc")
  tab.click("Run the plan")
  marks = [".typo", "[aria-invalid=true]", ".hint"]
  expect marks.map(it => tab.count(css(it))) == [2, 2, 1]
  start_over_in(tab)
  expect tab.value("Transfer into tube A") == "" and tab.value("Water in tube A") == ""
  expect marks.map(it => tab.count(css(it))) == [0, 0, 0]
}

test "a hint and a typo stay through a no and another tab's typing, but not its start over" {
  (first, second) = (open_tab("/"), open_tab("/"))
  first.click("Show a hint")
  first.click("Run the plan")
  first.click("Start over")
  first.click("Cancel")
  second.type("Transfer into tube A", "20")
  expect first.count(css(".hint")) == 1 and first.texts(css(".typo")) == ["Water: Enter a volume."]
  start_over_in(second)
  expect first.count(css(".hint, .typo")) == 0 and second.is_focused(css("#request-title"))
}

// Each of these is done only if the page offers it.
table Control  | label: Str {
  hint         | "Show a hint"
  add_tube     | "Add a tube"
  run          | "Run the plan"
  stop         | "Skip to the result"
  working_plan | "A working plan"
  skip         | "Skip this problem"
}

type Deed =
  | press(Control)
  | type_typo
  | write(is_right: Bool)
  | open_job
  | choose(Minimum)
  | switch_tabs

type Deeds = List<Deed> where it.size <= 6

test "after starting over, every tab looks as it does on a first visit" (deeds: Deeds) {
  var tabs = [open_tab("/"), open_tab("/")]
  first_visit = tabs[0].screen()

  // A tab only hears of a start over that erases something.
  tabs[0].type("Water in tube A", "1")
  for deed in deeds {
    tab = tabs[0]
    match deed {
      :press(control) => {
        if tab.is_visible(control.label) and tab.is_enabled(control.label) {
          tab.click(control.label)
        }

        if tab.is_visible("Leave it") { tab.click("Leave it") }
      }
      :type_typo => tab.type("Transfer into tube A", "abc")
      :write(is_right) => write_plan(tab, [(20, if is_right { 180 } else { 200 })])
      :open_job => {
        enter_job(tab, three_in_ten())
        if tab.is_visible("Leave it") { tab.click("Leave it") }
      }
      :choose(minimum) => tab.type("My pipette’s minimum", minimum.label())
      :switch_tabs => tabs.swap(0, 1)
    }
  }

  start_over_in(tabs[0])
  for tab in tabs { expect tab.screen() == first_visit }
}

fn in_a_job_with_a_plan() -> BrowserTab {
  tab = in_a_job(figures_for("300 µg/mL", "100 20 500", ["100 at 100 µg/mL"]))
  write_plan(tab, [(34, 68)])
  tab
}

test "once a run of a job has worked, Back to practice asks nothing about a plan typed since" {
  tab = in_a_job_with_a_plan()
  run_plan(tab, [])
  expect tab.is_visible("Plan accepted")
  write_plan(tab, [(40, 80)])
  tab.click("Back to practice")
  expect tab.count(css("dialog")) == 0
  expect topic(tab) == "Parts and totals · Level 1"
}

test "starting over erases a job too, and its plan" {
  tab = in_a_job_with_a_plan()
  start_over_in(tab)
  expect topic(tab) == "Parts and totals · Level 1"
  expect tab.texts(css(".targets strong")) == ["200 µL at 10 µg/mL"]
  expect tab.value("Transfer into tube A") == "" and tab.value("Water in tube A") == ""
}
