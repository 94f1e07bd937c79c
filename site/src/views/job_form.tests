import test_tabs { BrowserTab, css, open_tab, role }
import ../helpers { figures_for, three_in_ten }
import ../page_helpers {
  enter_job, in_a_job, open_with, run_plan, storage_key, two_steps, write_plan,
}

with test_tabs

fn targets(tab: BrowserTab) -> List<Text> { tab.texts(css(".targets strong")) }

fn is_in_job(tab: BrowserTab) -> Bool { tab.is_visible("Back to practice") }

test "a job is set out in full, from strong to weak, with no strength rounded" {
  tab = in_a_job(figures_for("2,469 µg/mL", "120.5 2.5 1,500", [
    "20 at 1234.5 ng/mL",
    "50.5 at 1.2345 mg/mL",
  ]))
  expect is_in_job(tab)
    and not tab.is_visible("Open the job")
    and tab.is_focused(css("#request-title"))
  expect targets(tab) == ["50.5 µL at 1.2345 mg/mL", "20 µL at 1.2345 µg/mL"]
  expect tab.texts(css(".wanted .strength")) == ["1.2345 mg/mL", "1.2345 µg/mL"]
  expect tab.texts(css(".kit dd")) == [
    "2.469 mg/mL",
    "120.5 µL in the vial",
    "2.5 µL",
    "at the least",
    "1,500 µL",
    "each, at most",
  ]
}

test "a bad figure is marked on its field, which gets the focus, and no job opens" {
  (kit, wanted, label, words) = each(
    ("100 10 500", ["200 at 1,000 µg/mL", ""], "Strength 1", "weaker than the stock."),
    ("100 10 500", ["200 at 9 ng/mL", ""], "Strength 1", "100,000 at most"),
    ("100 10 500", ["200 at 123.456 µg/mL", ""], "Strength 1", "five significant digits"),
    ("100 10 500", ["501 at 100 µg/mL", ""], "Amount 1", "fit one tube"),
    ("100 0 500", ["200 at 100 µg/mL", ""], "Pipette’s minimum", "more than 0"),
    ("100 10 500", ["200 at 100 µg/mL", "200 at 0.1 mg/mL"], "Strength 2", "this strength already"),
  )

  tab = open_tab("/")
  enter_job(tab, figures_for("1 mg/mL", kit, wanted))
  expect tab.count(css("[aria-invalid=true]")) == 1
    and tab.attribute(label, "aria-invalid") == "true"
  expect tab.is_focused(label)
  expect tab.has_text(css("#{tab.attribute(label, "aria-describedby") else ""}"), words)
  tab.click("Cancel")
  expect not is_in_job(tab) and targets(tab) == ["200 µL at 10 µg/mL"]
}

test "fields aren't marked until she tries to open the job, and a mark goes once it's mended" {
  tab = open_tab("/")
  tab.click("Your own job")
  tab.type("Tubes’ capacity", "100")
  tab.type("Amount 1", "200")
  expect tab.count(css(".typo")) == 0
  tab.press("enter")
  expect tab.count(css(".typo")) == 5 and tab.is_focused("Stock’s strength")
  tab.type("Tubes’ capacity", "200")
  expect tab.count(css(".typo")) == 4
}

test "she's told how much stock the targets need, and the job opens once it has that" {
  tab = open_tab("/")
  wanted = ["200 at 400 µg/mL", "200 at 250 µg/mL", "200 at 100 µg/mL"]
  enter_job(tab, figures_for("1 mg/mL", "149 10 200", wanted))
  expect tab.texts(role(:alert))
    == ["The vial holds less dye than the targets do. They need at least 150 µL of stock."]
  tab.type("Stock’s volume", "150")
  tab.click("Open the job")
  expect is_in_job(tab) and targets(tab).size == 3
}

test "she's told when no plan was found, and her figures stay in the form" {
  tab = open_tab("/")
  enter_job(tab, figures_for("1 mg/mL", "100 50 200", ["100 at 10 ng/mL"]))
  expect tab.texts(role(:alert))[0].starts_with("No plan was found.")
    and tab.is_focused(role(:alert))
  expect ["Stock’s strength", "Pipette’s minimum", "Strength 1", "Strength 1, unit"].map(
    it => tab.value(it)
  ) == ["1", "50", "10", "nanograms"]
  tab.click("Cancel")
  expect not is_in_job(tab)
}

test "she's asked before a job takes the place of a plan that she hasn't run" {
  tab = open_with(two_steps)
  write_plan(tab, [(20, 180)])
  saved = tab.stored(:local, storage_key)
  enter_job(tab, figures_for("2 mg/mL", "30 20 500", ["200 at 50 µg/mL"]))
  expect tab.is_visible("Leave this problem?")
  tab.click(css(".confirm-buttons button", text: "Cancel"))
  expect tab.stored(:local, storage_key) == saved and tab.value("Amount 1") == "200"
  tab.click("Open the job")
  tab.click("Leave it")
  expect is_in_job(tab) and tab.value("Water in tube A") == ""
  tab.click("Back to practice")
  expect not is_in_job(tab) and targets(tab) != ["200 µL at 50 µg/mL"]
}

test "canceling the form loses nothing" {
  tab = open_with(two_steps)
  run_plan(tab, [(20, 180)])
  before = tab.screen()
  tab.click("Your own job")
  tab.type("Amount 1", "200")
  if each(true, false) { tab.click("Cancel") } else { tab.press("escape") }
  expect tab.screen() == before
}

test "changing the figures asks nothing, puts the result away and keeps her plan" {
  tab = in_a_job(three_in_ten())
  run_plan(tab, [(60, 141)])
  write_plan(tab, [(60, 140)])
  tab.click("Change the figures")
  tab.type("Amount 1", "250")
  tab.click("Open the job")
  expect targets(tab) == ["250 µL at 300 µg/mL"] and tab.value("Water in tube A") == "140"
  expect tab.count(css(".verdict")) == 0

  // Leaving would lose that plan.
  tab.click(each("Back to practice", "Practice Parts and totals"))
  expect tab.is_visible("Leave this job?")
}

test "the form remembers the last job that opened, until she starts over" {
  tab = in_a_job(three_in_ten())
  enter_job(tab, figures_for("1 mg/mL", "1 10 500", ["400 at 300 µg/mL"]))
  tab.click("Cancel")
  tab.click("Back to practice")
  tab.reload()
  tab.click("Your own job")
  expect tab.value("Amount 1") == "200" and tab.value("Stock’s volume") == "100"

  // Starting over in another tab puts this one's form away too.
  other = open_tab("/")
  other.click("Start over")
  other.click("Erase my progress")
  tab.click("Your own job")
  expect tab.value("Amount 1") == "" and tab.value("Stock’s volume") == ""
}

test "a job shows in a second tab, whose own form stays as she has typed it" {
  (first, second) = (open_tab("/"), open_tab("/"))
  second.click("Your own job")
  second.type("Amount 1", "75")
  enter_job(first, three_in_ten())
  expect second.value("Amount 1") == "75"
  second.click("Cancel")
  expect is_in_job(second) and targets(second) == ["200 µL at 300 µg/mL"]
  expect is_in_job(open_tab("/"))
}

test "a comma before three last digits separates thousands, and any other is a decimal mark" {
  (typed, shown) = each(("1,250 µg/mL", "1.25 mg/mL"), ("1,25 µg/mL", "1.25 µg/mL"))
  tab = in_a_job(figures_for(typed, "100 20 500", ["200 at 125 ng/mL"]))
  expect is_in_job(tab) and tab.texts(css(".kit dd"))[0] == shown
}

test "Escape drops what's typed in the form, and leaves her plan" {
  tab = open_with(two_steps)
  write_plan(tab, [(20, 180)])
  tab.click("Your own job")
  tab.type("Amount 1", "200")
  tab.press("escape")
  expect not tab.is_visible("Open the job")
  expect tab.value("Transfer into tube A") == "20" and tab.value("Water in tube A") == "180"
  tab.click("Your own job")
  expect tab.value("Amount 1") == ""
}
