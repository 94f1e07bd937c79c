import test_tabs { BrowserTab, css, open_tab, role, wait }
import ../draft { Draft, Row }
import ../page_helpers {
  headings, open_problem, open_with, run_plan, topic, two_steps, two_targets, write_plan,
}
import ../problem { Ticket }
import ../progress { Progress }
import ../session { Session }

with test_tabs

fn standings(tab: BrowserTab) -> List<Text> { tab.texts(css(".standing")) }

// Reads "200 µL at 10 µg/mL" and "1 in 10" off the page, and makes that in one tube.
fn solve_in_one_tube(tab: BrowserTab) {
  amount = tab.texts(css(".targets strong"))[0].cut(' ').0.to_int() else panic("no amount")
  factor =
    tab.texts(css(".targets .badge"))[0].replace("1 in ", "").to_int() else panic("no factor")
  run_plan(tab, [(amount / factor, amount - amount / factor)])
}

test "a win earns a drop once the run has played, and the next skill takes its turn" {
  tab = open_tab("/")
  write_plan(tab, [(20, 180)])
  tab.click("Run the plan")
  expect tab.count(css(".earned")) == 0
  wait(5s)
  expect tab.count(css(".earned")) == 1 and tab.is_visible(role(:img, "1 of 6 wins"))
  expect tab.texts(css(".consequence")) == ["Your first run worked, so this problem is a win."]
  tab.click("Next problem")
  expect topic(tab) == "Multiplying factors · Level 1" and not tab.is_visible("Again")
}

test "a mistake comes back until two of its kind are won, whatever problem it was made in" {
  tab = open_with(Session { ..two_steps, progress: Progress { parts: 1 } })
  run_plan(tab, [(20, 200), (50, 200)])
  expect standings(tab) == ["Coming back, 2 wins to clear", "Level 1 of 3", "Level 1 of 3"]
  expect tab.texts(css(".consequence"))
    == ["“Parts and totals” will come back until you’ve won 2 problems of that kind."]
  run_plan(tab, [(20, 180), (50, 150)])
  for standing in ["Coming back, 1 win to clear", "Level 1 of 3"] {
    tab.click("Next problem")
    expect topic(tab) == "Parts and totals · Level 1" and tab.is_visible("Again")
    solve_in_one_tube(tab)
    expect standings(tab)[0] == standing
  }

  tab.click("Next problem")
  expect topic(tab) == "Multiplying factors · Level 1" and tab.count(css(".earned")) == 1
}

test "skipping doesn't get round a mistake" {
  tab = open_with(two_targets)
  run_plan(tab, [(20, 180), (20, 180)])
  tab.click("Skip this problem")
  expect topic(tab) == "What’s left behind · Level 1" and tab.is_visible("Again")
}

test "adding comes back at level 2, and she has level 3 again once it's cleared" {
  ticket = Ticket { skill: :leftover, level: 2, seed: 185 }
  tab = open_with(Session { ticket, progress: Progress { factors: 4 } })
  run_plan(tab, [(35, 70), (40, 80), (20, 100)])
  expect headings(tab)[0].starts_with("Factors added together")
  tab.click(each("Skip this problem", "Practice Multiplying factors"))
  for standing in ["Coming back, 1 win to clear", "Level 3 of 3"] {
    expect topic(tab) == "Multiplying factors · Level 2" and tab.is_visible("Again")
    expect tab.is_visible(role(:img, "4 of 6 wins"))
    run_plan(tab, open_problem(tab).working_plan.steps.map(it => (it.transfer / 10, it.water / 10)))
    expect standings(tab)[1] == standing
    tab.click("Next problem")
  }

  expect tab.is_visible(role(:img, "4 of 6 wins"))
  tab.click("Practice Multiplying factors")
  expect topic(tab) == "Multiplying factors · Level 3" and not tab.is_visible("Again")
}

test "any other repeat comes at her own level" {
  (progress, expected) = each(
    (Progress { owed: [:factors] }, "Multiplying factors · Level 1"),
    (Progress { parts: 4, owed: [:parts] }, "Parts and totals · Level 3"),
    (Progress { leftover: 4, owed: [:leftover, :factors] }, "What’s left behind · Level 3"),
  )

  tab = open_with(Session { progress })
  tab.click("Skip this problem")
  expect topic(tab) == expected
}

test "a problem that was saved at level 3 opens as it was, though adding is owed" {
  tab = open_with(Session {
    ticket: Ticket { skill: :factors, level: 3, seed: 0 },
    draft: Draft { rows: [Row { transfer: "20", water: "140" }] },
    progress: Progress { factors: 4, owed: [:factors, :factors] },
  })

  expect topic(tab) == "Multiplying factors · Level 3"
  expect tab.texts(css(".targets strong")) == ["200 µL at 1 µg/mL"]
  expect tab.value("Transfer into tube A") == "20" and tab.value("Water in tube A") == "140"
}

test "a skill can be chosen, and comes at the level that she has reached" {
  tab = open_with(Session { progress: Progress { parts: 9, factors: 3, leftover: 4 } })
  expect standings(tab) == ["Mastered", "Level 2 of 3", "Level 3 of 3"]
  expect tab.count(css(".earned")) == 13
  tab.click("Practice What’s left behind")
  expect topic(tab) == "What’s left behind · Level 3"
  expect tab.count(css(".targets li")) == 3 and tab.count(css(".targets .badge")) == 0
}

test "a plan that hasn't been run isn't thrown away without asking" {
  tab = open_tab("/")
  tab.type("Transfer into tube A", "20")
  tab.click("Skip this problem")
  tab.click("Cancel")
  expect tab.value("Transfer into tube A") == "20"
  tab.click("Practice Multiplying factors")
  tab.click("Leave it")
  expect tab.value("Transfer into tube A") == "" and topic(tab) == "Multiplying factors · Level 1"
}

test "starting over asks first" {
  tab = open_with(Session { ..two_steps, progress: Progress { parts: 3 } })
  tab.click("Start over")
  tab.press("escape")
  expect tab.count(css(".earned")) == 3
  tab.click("Start over")
  tab.click("Erase my progress")
  tab.reload()
  expect tab.count(css(".earned")) == 0 and topic(tab) == "Parts and totals · Level 1"
}

test "mastering all three is marked, but not while a mistake is still to be cleared" {
  tab = open_with(Session { progress: Progress { parts: 5, factors: 6, leftover: 6 } })
  expect tab.count(css(".progress .success")) == 0
  run_plan(tab, [(20, 180)])
  expect standings(tab) == ["Mastered", "Mastered", "Mastered"]
    and tab.count(css(".progress .success")) == 1
  slipped = Progress { parts: 6, factors: 6, leftover: 6, owed: [:factors] }
  expect open_with(Session { progress: slipped }).count(css(".progress .success")) == 0
}
