import test_tabs { css, open_tab, role }
import ./page_helpers {
  advice, details, headings, open_saved, open_with, run_plan, topic, write_plan,
}
import ./problem { Ticket }
import ./session { Session }

with test_tabs

test "the first problem is set out in full" {
  tab = open_tab("/")
  expect tab.texts(css(".request h2")) == ["Dilute the methylene blue to make"]
  expect tab.texts(css(".targets strong")) == ["200 µL at 10 µg/mL"]
  expect tab.texts(css(".targets .badge")) == ["1 in 10"]
  expect tab.texts(css(".kit dd"))
    == ["100 µg/mL", "30 µL in the vial", "20 µL", "at the least", "500 µL", "each, at most"]
}

test "a plan that works is accepted, and leads to a new problem with a blank plan" {
  tab = open_tab("/")
  run_plan(tab, [(20, 200)])
  expect tab.is_visible("Not there yet") and not tab.is_visible("Next problem")
  run_plan(tab, [(25, 225)])
  expect tab.is_visible("Plan accepted")
  tab.click("Next problem")
  expect tab.texts(css(".targets strong")) != ["200 µL at 10 µg/mL"]
  expect tab.value("Water in tube A") == "" and not tab.is_visible("Plan accepted")
}

test "README.md's example runs as it's shown" {
  tab = open_tab("/")
  run_plan(tab, [(20, 200)])
  expect tab.texts(css(".place.faulty .strength")) == ["≈9.091 µg/mL"]
  expect headings(tab) == ["Parts confused with the total in tube A"]
  expect details(tab) == [
    "It looks as if you meant 20 µL with 200 µL of water to be 1 in 10. But the transfer is part "
      + "of the total too, and 20 µL in 220 µL is 1 in 11.",
  ]

  expect advice(tab)
    == ["For 1 in 10, 200 µL is the total, so the water is 200 µL − 20 µL = 180 µL."]
  run_plan(tab, [(20, 180)])
  expect tab.is_visible("Plan accepted")
  tab.click("Next problem")
  expect topic(tab) == "Parts and totals · Level 1" and tab.is_visible("Again")
}

test "a half-filled plan isn't run, and the focus goes to what's missing" {
  tab = open_tab("/")
  tab.type("Transfer into tube A", "20")
  expect tab.count(css(".typo")) == 0
  tab.click("Run the plan")
  expect tab.texts(css(".typo")) == ["Water: Enter a volume."] and tab.is_focused("Water in tube A")
  tab.type("Water in tube A", "18o")
  expect tab.texts(css(".typo")) == ["Water: Enter a number of microliters, such as 20 or 12.5."]
  expect tab.count(css(".verdict")) == 0
}

test "there are from one to five tubes, and removing one keeps what's typed in the rest" {
  tab = open_tab("/")
  expect tab.is_disabled("Remove tube A")
  write_plan(tab, [(1, 2), (3, 4), (5, 6), (7, 8), (9, 10)])
  expect tab.is_disabled("Add a tube")
  tab.type("Source of tube E", "Stock")
  tab.click("Remove tube B")
  expect tab.value("Transfer into tube B") == "5" and tab.value("Water in tube D") == "10"
  expect ["B", "C", "D"].map(tube => tab.value("Source of tube {tube}")) == ["1", "2", "0"]
}

test "the plan and its result are still there after a reload, and an edit marks the result as old" {
  tab = open_tab("/")
  run_plan(tab, [(20, 200)])
  tab.reload()
  expect tab.value("Water in tube A") == "200" and tab.is_visible("Not there yet")
  expect tab.count(css(".stale")) == 0 and tab.count(css(".step.faulty")) == 1
  tab.type("Water in tube A", "180")
  expect tab.count(css(".stale")) == 1 and tab.count(css(".step.faulty")) == 0
}

test "Enter in a field runs the plan, and a spare blank tube is dropped" {
  tab = open_tab("/")
  write_plan(tab, [(20, 180)])
  tab.click("Add a tube")
  expect tab.is_focused("Transfer into tube B")
  tab.press("enter")
  tab.click("Skip to the result")
  expect tab.texts(role(:status)).has("The plan was accepted.")
    and not tab.is_visible("Water in tube B")
}

test "saved data that makes no sense gives the first problem" {
  tab = open_saved(each("\{", `{"draft":{"rows":[{"source":3}]}}`))
  expect tab.texts(css(".targets strong")) == ["200 µL at 10 µg/mL"]
}

test "the fullest rack and the wildest volumes fit a phone" {
  set_time_limit(120s)
  tab = open_with(Session { ticket: Ticket { skill: :leftover, level: 3, seed: 2 } })
  tab.resize(360, 740)
  run_plan(tab, List.filled(5, (1, 9999)))
  expect tab.is_visible("Not there yet") and not tab.overflows_horizontally(css("html"))
}

test "nothing that a person clicks or types breaks the page" {
  set_time_limit(120s)
  tab = open_tab("/")
  if each(true, false) { run_plan(tab, [(20, 200), (30, 30)]) }
  tab.run_random_steps(150)
}
