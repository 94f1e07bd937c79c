// What the whole page does while a job is open.
import test_tabs { BrowserTab, css, open_tab, role, wait }
import ../helpers { figures_for, row_for, three_in_ten }
import ../page_helpers {
  advice, details, enter_job, headings, in_a_job, open_with, run_plan, topic, type_plan,
}
import ../progress { Progress }
import ../session { Session }

with test_tabs

const earns_nothing = "A job earns no win and clears no repeat."

fn working_plan(tab: BrowserTab) -> List<Text> {
  tab.click(role(:tab, "A working plan"))
  tab.texts(css(".working-plan li b"))
}

test "the working plan can be seen before any run, and a run that works earns nothing" {
  tab = open_with(Session { progress: Progress { parts: 1, owed: [:parts] } })
  enter_job(tab, three_in_ten())
  expect working_plan(tab)
    == ["Tube A: 60 µL from the stock and 140 µL of water, to make ≈1 in 3.333 (3 parts in 10)"]
  wait(5s)
  expect tab.texts(css(".working .strength")) == ["1 mg/mL", "300 µg/mL"]
  expect tab.texts(css(".ledger tbody b")) == ["Stock", "Tube A"]
  for volumes in [(60, 140), (90, 210)] {
    run_plan(tab, [volumes])
    expect tab.is_visible("Plan accepted") and tab.texts(css(".consequence")) == [earns_nothing]
    expect tab.count(css(".earned")) == 1
      and tab.texts(css(".owed")) == ["Coming back, 1 win to clear"]
  }

  expect tab.texts(css(".delivered"))
    == ["You made 300 µL at 300 µg/mL in tube A, within every limit."]
}

test "a mistake in a job is explained, and comes back in practice" {
  tab = in_a_job(three_in_ten())
  run_plan(tab, [(61, 142)])
  expect details(tab)[0].contains("the target is ≈1 in 3.333 (3 parts in 10). It’s very close")
  expect advice(tab)
    == ["From full strength, the factor to make is ≈3.333. To be exact, take 3 parts in 10."]
  run_plan(tab, [(60, 200)])
  expect headings(tab) == ["Parts confused with the total in tube A"]
  expect advice(tab)[0].contains("200 µL − 60 µL = 140 µL.")
  expect tab.texts(css(".consequence")) == [
    "“Parts and totals” will come back until you’ve won 2 problems of that kind.",
    earns_nothing,
  ]
  expect tab.texts(css(".standing"))[0] == "Coming back, 2 wins to clear"
  run_plan(tab, [(60, 140)])
  expect tab.texts(css(".standing"))[0] == "Coming back, 2 wins to clear"
  tab.click("Back to practice")
  expect topic(tab) == "Parts and totals · Level 1"
  expect tab.is_visible("Again")
}

test "forgotten liquid is found whatever the targets' order, and a reload loses nothing" {
  tab = in_a_job(figures_for("1 mg/mL", "200 10 500", ["200 at 100 µg/mL", "200 at 400 µg/mL"]))
  run_plan(tab, [(80, 120), (50, 150)])
  expect headings(tab) == ["Liquid forgotten after a transfer from tube A"]
  run_plan(tab, [(100, 150), (50, 150)])
  tab.reload()
  expect tab.texts(css(".targets strong")) == ["200 µL at 400 µg/mL", "200 µL at 100 µg/mL"]
  expect tab.value("Transfer into tube A") == "100" and tab.is_visible("Plan accepted")
  expect tab.texts(css(".finished b")) == ["Tube A", "Tube B"]
}

test "a working plan can draw every tube from the stock" {
  wanted = ["200 at 400 µg/mL", "200 at 250 µg/mL", "200 at 100 µg/mL"]
  expect working_plan(in_a_job(figures_for("1 mg/mL", "150 10 200", wanted))) == [
    "Tube A: 80 µL from the stock and 120 µL of water, to make 1 in 2.5",
    "Tube B: 50 µL from the stock and 150 µL of water, to make 1 in 4",
    "Tube C: 20 µL from the stock and 180 µL of water, to make 1 in 10",
  ]
}

test "a deep job's working plan is accepted as it's worded, and so is another" {
  tab = in_a_job(figures_for("2.37 mg/mL", "20 5 200", ["100 at 100 ng/mL"]))
  steps = working_plan(tab)
  expect steps.size == 4
  type_plan(tab, steps.map(it => row_for(it)).map(row => (row.transfer, row.water)))
  run_plan(tab, [])
  expect tab.is_visible("Plan accepted")
  type_plan(tab, [("5", "5"), ("5", "95"), ("5", "95"), ("5.6", "160.3")])
  run_plan(tab, [])
  expect tab.texts(css(".delivered"))
    == ["You made 165.9 µL at 100 ng/mL in tube D, within every limit."]
}

test "hints give the factors and one tube's reach, and stay out until the figures change" {
  tab = in_a_job(three_in_ten())
  tab.click("Show a hint")
  tab.click("Show another hint")
  _ = working_plan(tab)
  expect not tab.is_visible("Write a plan, then run it")
  tab.click(role(:tab, "Your plan"))
  hints = tab.texts(css(".hint"))
  expect hints[0].ends_with("1,000 ÷ 300 ≈ 3.333 (3 parts in 10).")
  expect hints[1].starts_with("One tube can make a factor of at most 500 ÷ 10 = 50.")
  expect tab.is_visible("Write a plan, then run it") and not tab.is_visible("Show another hint")
  enter_job(tab, figures_for("1 mg/mL", "100 10 500", ["200 at 250 µg/mL"]))
  expect tab.count(css(".hint")) == 0
}

test "a job's working plan is put away in every tab when she goes back to practice" {
  (first, second) = (in_a_job(three_in_ten()), open_tab("/"))
  for tab in [first, second] { expect working_plan(tab).size == 1 }
  first.click("Back to practice")
  for tab in [first, second] {
    expect not tab.is_visible(role(:tab, "A working plan"))
    expect tab.texts(css(".working .strength"))[1..] == ["empty"]
  }
}

test "a job can be entered, worked and left on a phone" {
  set_time_limit(120s)
  tab = open_tab("/")
  tab.resize(360, 740)
  tab.click("Your own job")
  tab.click("Open the job")
  expect not tab.overflows_horizontally(css("dialog[open]"))
  wanted = ["1,234.5 at 61.725 µg/mL", "9,990.5 at 1.2345 µg/mL", "0.1 at 0.12345 µg/mL"]
  enter_job(tab, figures_for("12.345 mg/mL", "9,999.9 100.5 9,999.9", wanted))
  expect working_plan(tab).size > 3 and not tab.overflows_horizontally(css("html"))
  run_plan(tab, List.filled(5, (7, 9999)))
  expect tab.is_visible("Not there yet") and not tab.overflows_horizontally(css("html"))
  tab.click("Back to practice")
  expect tab.is_visible("Your own job")
}

test "nothing that a person clicks or types breaks a job" {
  set_time_limit(120s)
  in_a_job(figures_for("1 mg/mL", "200 10 500", ["200 at 300 µg/mL", "50 at 7 µg/mL"]))
    .run_random_steps(80)
}

test "a working plan isn't always in whole microliters, though a plan that is may be accepted" {
  tab = in_a_job(figures_for("300 µg/mL", "100 20 500", ["100 at 100 µg/mL"]))
  expect working_plan(tab)
    == ["Tube A: 33.4 µL from the stock and 66.8 µL of water, to make 1 in 3"]
  run_plan(tab, [(34, 68)])
  expect tab.is_visible("Plan accepted")
}
