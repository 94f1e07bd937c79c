// The choice of her own pipette's minimum.
import test_tabs { BrowserTab, css, open_tab, wait }
import ../helpers { figures_for }
import ../page_helpers {
  enter_job, headings, open_problem, open_saved, open_with, run_plan, topic, two_steps, type_plan,
  write_plan,
}
import ../problem { Problem, Ticket }
import ../session { Session }

with test_tabs

const choice = "My pipette’s minimum"
const pending = "From your next problem"

fn chosen(tab: BrowserTab) -> Text {
  tab.texts(css("#minimum option[value={tab.value(choice)}]"))[0]
}

fn minimum_on_card(tab: BrowserTab) -> Text { tab.texts(css(".kit dd"))[2] }

test "it starts at Any, and each volume that it offers is the next problem's minimum" {
  tab = open_tab("/")
  offered = tab.texts(css(".progress option"))
  expect offered == ["Any", "2 µL", "5 µL", "10 µL", "20 µL", "50 µL", "100 µL"]
  expect chosen(tab) == "Any" and not tab.is_visible(pending)
  for volume in offered[1..] {
    tab.type(choice, volume)
    expect tab.is_visible(pending)
    tab.click("Skip this problem")
    expect minimum_on_card(tab) == volume and not tab.is_visible(pending)
  }
}

test "a problem that was saved before there was a choice keeps its minimum until the next" {
  tab = open_saved(
    `{"ticket":{"skill":"factors","level":1,"seed":156},`
      + `"draft":{"rows":[{"source":0,"transfer":"20","water":"180"}]},"stage":"open",`
      + `"progress":{"parts":0,"factors":0,"leftover":0,"owed":[]}}`
  )

  expect chosen(tab) == "Any" and minimum_on_card(tab) == "20 µL"
  tab.type(choice, "50 µL")
  for _ in 0..2 {
    expect tab.count(css("dialog")) == 0 and chosen(tab) == "50 µL" and tab.is_visible(pending)
    expect tab.texts(css(".targets strong")) == ["200 µL at 50 µg/mL"]
    expect minimum_on_card(tab) == "20 µL"
    expect tab.value("Transfer into tube A") == "20" and tab.value("Water in tube A") == "180"
    tab.reload()
  }

  run_plan(tab, [(20, 180), (50, 150)])
  expect tab.is_visible("Plan accepted") and tab.count(css(".earned")) == 1
  tab.click("Next problem")
  expect topic(tab) == "Parts and totals · Level 1" and minimum_on_card(tab) == "50 µL"
  expect not tab.is_visible(pending) and tab.count(css(".earned")) == 1
}

test "a job that was saved before there was a choice opens as it did, with Any" {
  blank = `{"amount":"","strength":{"number":"","unit":"micrograms"}}`
  tab = open_saved(
    `{"ticket":{"skill":"factors","level":1,"seed":156},`
      + `"draft":{"rows":[{"source":0,"transfer":"60","water":"200"}]},`
      + `"last_run":{"steps":[{"source":0,"transfer":600,"water":2000}]},"stage":"open",`
      + `"progress":{"parts":0,"factors":0,"leftover":0,"owed":["parts","parts"]},`
      + `"job":{"stock_strength":100000000000,"request":{`
      + `"kit":{"stock_volume":1000,"pipette_min":100,"capacity":5000},`
      + `"targets":[{"factor":{"whole":"10","part":"3"},"amount":2000}]},`
      + `"working_plan":{"steps":[{"source":0,"transfer":600,"water":1400}]}},`
      + `"figures":{"stock_strength":{"number":"1","unit":"milligrams"},"stock_volume":"100",`
      + `"pipette_min":"10","capacity":"500","targets":[`
      + `{"amount":"200","strength":{"number":"300","unit":"micrograms"}},`
      + "{blank},{blank}]\}\}"
  )

  expect chosen(tab) == "Any" and minimum_on_card(tab) == "10 µL"
  expect tab.texts(css(".targets strong")) == ["200 µL at 300 µg/mL"]
  expect tab.is_visible("Not there yet") and tab.is_visible("Coming back, 2 wins to clear")
}

test "a repeat has her minimum, and her plan is held to it" {
  tab = open_with(two_steps)
  tab.type(choice, "10 µL")
  run_plan(tab, [(20, 200), (50, 200)])
  expect headings(tab)[0].starts_with("Parts confused with the total")
  tab.click("Skip this problem")
  expect topic(tab) == "Parts and totals · Level 1" and tab.is_visible("Again")
  expect minimum_on_card(tab) == "10 µL"
  type_plan(tab, [("9.9", "90.1")])
  tab.click("Run the plan")
  wait(20s)
  said = tab.texts(css(".finding p")).map(it => it.replace("\u{a0}", " "))
  expect said.has("9.9 µL is less than the pipette’s 10 µL minimum.")
}

test "nothing is pending if the problem has that minimum, and Any leaves a problem as it is" {
  tab = open_with(two_steps)
  tab.type(choice, "20 µL")
  expect not tab.is_visible(pending)
  tab.click("Practice What’s left behind")
  expect topic(tab) == "What’s left behind · Level 1" and minimum_on_card(tab) == "20 µL"
  for _ in 0..10 {
    tab.click("Skip this problem")
    expect minimum_on_card(tab) == "20 µL"
  }

  card = tab.texts(css(".request"))
  tab.type(choice, "Any")
  tab.reload()
  expect tab.texts(css(".request")) == card and chosen(tab) == "Any" and not tab.is_visible(pending)
}

test "a job keeps the minimum that she typed, and the problem after it has hers" {
  tab = open_with(two_steps)
  tab.type(choice, "50 µL")
  tab.click("Your own job")
  expect tab.value("Pipette’s minimum") == ""
  enter_job(tab, figures_for("1 mg/mL", "100 10 500", ["200 at 100 µg/mL"]))
  expect minimum_on_card(tab) == "10 µL" and chosen(tab) == "50 µL" and not tab.is_visible(pending)
  run_plan(tab, [(20, 180)])
  expect tab.is_visible("Plan accepted")
  tab.click(each("Back to practice", "Practice Multiplying factors"))
  expect minimum_on_card(tab) == "50 µL"
}

test "a second tab shows the choice and follows it, and starting over puts both back to Any" {
  (first, second) = (open_with(two_steps), open_tab("/"))
  first.type(choice, "10 µL")
  expect chosen(second) == "10 µL" and second.is_visible(pending)
  second.click("Skip this problem")
  expect minimum_on_card(first) == "10 µL" and minimum_on_card(second) == "10 µL"
  second.click("Start over")
  second.click("Erase my progress")
  for tab in [first, second] {
    expect chosen(tab) == "Any" and minimum_on_card(tab) == "20 µL"
    expect tab.texts(css(".targets strong")) == ["200 µL at 10 µg/mL"]
  }
}

test "hints and typo messages stay in every tab, even when she goes back to Any on a first visit" {
  (first, second) = (open_tab("/"), open_tab("/"))
  first.click("Show a hint")
  first.click("Run the plan")
  chooser = each(first, second)
  for volume in ["10 µL", "Any"] {
    chooser.type(choice, volume)
    expect first.count(css(".hint")) == 1 and first.count(css(".typo")) == 2
  }

  second.click("Start over")
  second.click("Erase my progress")
  expect first.count(css(".hint, .typo")) == 0
}

test "a run plays on, and its result and the working plan stay out, whichever tab chooses" {
  (first, second) = (open_with(two_steps), open_tab("/"))
  chooser = each(first, second)
  write_plan(second, [(20, 180)])
  write_plan(first, [(20, 180), (50, 150)])
  first.click("Run the plan")
  chooser.type(choice, "100 µL")
  expect first.is_visible("Skip to the result") and first.count(css(".earned")) == 0
  wait(20s)
  chooser.type(choice, "50 µL")
  expect first.is_visible("Plan accepted") and first.count(css(".earned")) == 1
  first.click("A working plan")
  chooser.type(choice, "Any")
  expect first.is_visible("One plan that works")

  // Any other change in another tab still puts it away.
  second.type("Water in tube B", "151")
  expect not first.is_visible("One plan that works")
}

test "the choice can be made from the keyboard, and fits a phone" {
  set_time_limit(120s)
  tab = open_tab("/")
  tab.resize(320, 700)
  tab.focus("Practice What’s left behind")
  tab.press("tab")
  for _ in 0..6 { tab.press("down") }
  expect tab.is_focused(choice) and chosen(tab) == "100 µL" and tab.is_visible(pending)
  expect not tab.overflows_horizontally(css("html"))
}

test "a series of four-digit volumes for the largest pipette can be won on a phone" {
  set_time_limit(120s)
  var ticket = Ticket { skill: :leftover, level: 3, seed: 0, minimum: :hundred }
  while Problem(ticket).request.targets[0].amount < 15_000 { ticket.seed += 1 }
  tab = open_with(Session { ticket })
  tab.resize(360, 740)
  run_plan(tab, open_problem(tab).working_plan.steps.map(it => (it.transfer / 10, it.water / 10)))
  expect tab.is_visible("Plan accepted") and not tab.overflows_horizontally(css("html"))
}
