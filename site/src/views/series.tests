// What the whole page says of a run of several tubes: which are blamed, flagged and ticked, what
// she's advised, and which mistakes come back. Most of these problems ask for a series of
// strengths, and a few show the same rules for a single one.
import test_tabs { BrowserTab, css }
import ../helpers { figures_for }
import ../page_helpers {
  advice, details, headings, in_a_job, open_with, run_plan, two_steps, write_plan,
}
import ../problem { Ticket }
import ../session { Session }
import ../skill { Level, Skill }

with test_tabs

fn after_running(skill: Skill, level: Level, seed: u32, steps: [(Int, Int)]) -> BrowserTab {
  tab = open_with(Session { ticket: Ticket { skill, level, seed } })
  run_plan(tab, steps)
  tab
}

fn expectations(tab: BrowserTab) -> List<Text> { tab.texts(css("td:has(.expected)")) }

fn flagged(tab: BrowserTab) -> List<Text> {
  expect tab.texts(css(".place.faulty b")) == tab.texts(css(".ledger .faulty"))
  tab.texts(css(".ledger .faulty"))
}

fn ticked(tab: BrowserTab) -> List<Text> { tab.texts(css(".finished b")) }

fn coming_back(tab: BrowserTab) -> List<Skill> {
  Skill.all.filter(skill => tab.texts(css(".consequence")).any(it => it.contains(skill.title)))
}

// The page charges her with parts for the total in this one tube, and with nothing else.
fn expect_one_slip(tab: BrowserTab, letter: Str, water: Int) {
  expect headings(tab) == ["Parts confused with the total in tube {letter}"]
  expect not details(tab)[0].contains("The same happened")
  expect advice(tab)[0].ends_with("= {water} µL.")
  expect flagged(tab) == ["Tube {letter}"] and coming_back(tab) == [:parts]
}

test "a slip in the middle of a series isn't taken for adding" {
  // 1 in 3, 12 and 48, where 3 + 5 + 4 happens to be 12.
  tab = after_running(:leftover, 2, 18, [(132, 264), (94, 376), (75, 225)])
  expect_one_slip(tab, "B", 282)
  expect expectations(tab) == ["1 in 15, not 1 in 12", "1 in 60, not 1 in 48"]
  run_plan(tab, [(132, 264), (94, 282), (75, 225)])
  expect tab.is_visible("Plan accepted")
}

test "a slip at the top of a series isn't blamed on the tubes below" {
  // 1 in 4, 20 and 100.
  tab = after_running(:leftover, 2, 21, [(31, 124), (24, 96), (20, 80)])
  expect_one_slip(tab, "A", 93)
  run_plan(tab, [(31, 93), (24, 96), (20, 80)])
  expect tab.is_visible("Plan accepted")

  // 1 in 3 and 12.
  expect_one_slip(after_running(:factors, 2, 1, [(57, 171), (50, 150)]), "A", 114)
}

test "a slip is found in a tube that only leads to the strengths" {
  // 1 in 10, 50 and 250.
  tab = after_running(:leftover, 3, 3, [(20, 40), (30, 120), (29, 116), (24, 96)])
  expect_one_slip(tab, "A", 20)
}

test "a slip is named even in a tube that hit another strength by luck" {
  // 1 in 3, 6 and 12.
  tab = after_running(:leftover, 2, 185, [(35, 105), (45, 90), (30, 60)])
  expect headings(tab) == ["Parts confused with the total in tube A"]
  expect details(tab)[0].ends_with("The same happened in tube B and tube C.")
  expect flagged(tab) == ["Tube A", "Tube B", "Tube C"] and coming_back(tab) == [:parts]
  expect expectations(tab) == ["1 in 4, not 1 in 3", "1 in 12, not 1 in 6", "1 in 36, not 1 in 12"]
}

test "a tube isn't taken as a try at two strengths" {
  // 1 in 4, 20 and 100, where 16 + 4 happens to be 20.
  tab = after_running(:leftover, 2, 21, [(31, 93), (24, 72), (20, 60)])
  expect tab.is_visible("Not there yet")
  expect headings(tab).map(it => it.cut_text(" for ").0)
    == ["Tube B is too strong", "Tube C is too strong"]
  expect flagged(tab) == ["Tube B", "Tube C"] and coming_back(tab) == []
  expect expectations(tab) == []
}

test "a miss below a slip is judged as it will be once the slip is mended" {
  // 1 in 4, 20 and 100. Tube C is 1 in 112.5 as it stands.
  tab = after_running(:leftover, 2, 21, [(31, 124), (26, 104), (24, 84)])
  expect headings(tab)
    == ["Parts confused with the total in tube A", "Tube C would be too strong for 50 µg/mL"]
  expect details(tab)[1]
    == "24 µL from tube B in a total of 108 µL is a factor of 4.5. With tube B at 1 in 20, that "
      + "would bring it to 1 in 90, and the target is 1 in 100."
  expect advice(tab)[1] == "From 1 in 20, the factor still to make is 100 ÷ 20 = 5."
  run_plan(tab, [(32, 96), (26, 104), (24, 96)])
  expect tab.is_visible("Plan accepted")
}

test "factors that were added in a series are still recognized" {
  // 1 in 3 and 12.
  tab = after_running(:factors, 2, 1, [(60, 120), (50, 400)])
  expect headings(tab) == ["Factors added together in tube B"]
  expect details(tab)[0].contains("3 + 9 = 12")
  expect flagged(tab) == ["Tube B"] and coming_back(tab) == [:factors]
}

test "both mistakes are still named together for a single strength" {
  tab = open_with(two_steps)
  run_plan(tab, [(20, 400), (20, 400)])
  expect headings(tab)
    == ["Parts confused with the total in tube A", "Factors added together in tube B"]
  expect details(tab)[0].ends_with("The same happened in tube B.")
  expect details(tab)[1].contains("20 + 20 = 40")
  expect coming_back(tab) == [:parts, :factors]
}

test "a tube that runs dry is to be made with enough to keep, as well as to pass on" {
  // 60 µL each at 1 in 3, 6 and 12.
  tab = after_running(:leftover, 2, 185, [(20, 40), (70, 70), (30, 30)])
  expect headings(tab) == ["There isn’t enough in tube A"] and coming_back(tab) == []
  expect advice(tab) == ["Make at least 130 µL in tube A, so that it keeps 60 µL."]
  expect tab.texts(css(".finished b")) == []
  run_plan(tab, [(44, 88)])
  expect tab.is_visible("Plan accepted")
}

test "forgotten liquid is recognized where an amount is made in two tubes" {
  // 300 µL each at 1 in 3, 12 and 48.
  tab = open_with(Session { ticket: Ticket { skill: :leftover, level: 2, seed: 18 } })
  write_plan(tab, [(50, 100), (50, 100), (94, 282), (75, 225)])
  tab.type("Source of tube B", "Stock")
  run_plan(tab, [])
  expect headings(tab) == ["Liquid forgotten after a transfer from tube B"]
  expect details(tab)[0].ends_with("leaves 56 µL, and 150 µL is needed besides the other 150 µL.")
  expect advice(tab) == ["Make enough to keep and to pass on: at least 150 µL + 94 µL = 244 µL."]
  expect tab.texts(css(".bars .reading")) == ["150 µL", "150 − 94 = 56 µL"]
  expect coming_back(tab) == [:leftover]
}

test "she isn't told to make more than a tube holds" {
  // 300 µL each at 1 in 25 and 50, in tubes of 500 µL.
  tab = after_running(:factors, 2, 4, [(20, 480), (250, 250)])
  expect headings(tab) == ["Liquid forgotten after a transfer from tube A"]
  expect advice(tab) == ["Tube A would need 550 µL, and it holds 500 µL. So take less from it."]
}

test "she isn't told to add a tube to a full rack" {
  // 1 in 3, 6 and 12.
  tab = after_running(:leftover, 2, 185, [(30, 60), (20, 0), (20, 0), (20, 0), (20, 0)])
  expect tab.is_disabled("Add a tube")
  expect advice(tab) == List.filled(2, "The rack is full, so change one of your tubes to make it.")
}

test "she isn't told to draw on a tube before she has made one" {
  tab = open_with(two_steps)
  run_plan(tab, [(40, 360), (50, 150)])
  expect advice(tab) == ["That’s all the stock there is, so take less."]
}

test "a tube that inherits an error points to where it began, and not to a right step" {
  // 1 in 4, 20 and 100.
  tab = after_running(:leftover, 2, 21, [(40, 80), (24, 96), (20, 80)])
  expect headings(tab)[1..] == ["Tube B inherits the error", "Tube C inherits the error"]
  expect flagged(tab) == ["Tube A"]
  expect advice(tab)[1..] == List.filled(2, "Mend tube A, and this strength will follow.")
}

test "a plain miss at the top of a series isn't taken for slips in the right steps below it" {
  // 1 in 4, 20 and 100. Tube A is 1 in 6, and parts in tubes A and B would give 20 and 100.
  tab = after_running(:leftover, 2, 21, [(31, 155), (24, 96), (20, 80)])
  expect headings(tab)[0] == "Tube A is too weak for 1.25 mg/mL"
  expect headings(tab)[1..] == ["Tube B inherits the error", "Tube C inherits the error"]
  expect flagged(tab) == ["Tube A"] and coming_back(tab) == []
}

test "of two equal steps, the slip is put in the one whose mending makes the plan work" {
  // 60 µL each at 1 in 20, 100 and 500. With less water, tube B would be left short.
  tab = after_running(:leftover, 3, 650, [(5, 20), (15, 60), (15, 60), (12, 48)])
  expect_one_slip(tab, "A", 15)
  run_plan(tab, [(5, 15)])
  expect tab.is_visible("Plan accepted")

  // 80 µL at 1 in 12.
  expect_one_slip(after_running(:parts, 2, 8, [(20, 60), (20, 60)]), "A", 40)
}

test "advice on factors that were added all the way down doesn't skip a strength" {
  // 1 in 3, 6 and 12.
  tab = after_running(:leftover, 2, 185, [(35, 70), (40, 80), (20, 100)])
  expect headings(tab) == ["Factors added together in tube B"]
  expect details(tab)[0].contains("3 + 3 + 6 = 12")
  expect advice(tab) == [
    "From 1 in 3, the factor still to make is 6 ÷ 3 = 2. From 1 in 6, the factor still to make is "
      + "12 ÷ 6 = 2.",
  ]
}

test "the ledger doesn't correct a tube that came out as she expected" {
  // 1 in 12, as 2 + 2 + 8. The first two factors make 4 either way.
  tab = after_running(:parts, 2, 8, [(20, 20), (20, 20), (20, 140)])
  expect details(tab)[0].contains("2 + 2 + 8 = 12")
  expect expectations(tab) == ["1 in 32, not 1 in 12"]
}

test "a series that lacks its last tube is told so, and the tube that leads in isn't blamed" {
  // 100 µL each at 50, 10 and 2 µg/mL, which are 1 in 30, 150 and 750.
  tab = after_running(:leftover, 3, 1, [(20, 100), (25, 100), (24, 96)])
  expect headings(tab) == ["No tube makes 2 µg/mL"] and advice(tab) == ["Add a tube for it."]
  expect flagged(tab) == [] and ticked(tab) == ["Tube B", "Tube C"] and coming_back(tab) == []
  run_plan(tab, [(20, 100), (25, 100), (24, 96), (20, 80)])
  expect tab.is_visible("Plan accepted")

  write_plan(tab, [(20, 100), (40, 160)])
  tab.type("Source of tube D", "Tube B")
  run_plan(tab, [])
  expect headings(tab) == ["No tube makes 2 µg/mL"] and flagged(tab) == []
}

test "where a plan branches, the miss is put on the branch that went wrong" {
  tab = in_a_job(figures_for("1 mg/mL", "100 20 500", ["200 at 200 µg/mL", "200 at 5 µg/mL"]))
  write_plan(tab, [(40, 170), (20, 180), (20, 380)])
  tab.type("Source of tube B", "Stock")
  run_plan(tab, [])
  expect headings(tab) == ["Tube A is too weak for 200 µg/mL"]
  expect advice(tab) == ["From full strength, the factor to make is 5."]
  expect flagged(tab) == ["Tube A"] and ticked(tab) == ["Tube C"]
  run_plan(tab, [(40, 160)])
  expect tab.is_visible("Plan accepted")
}

test "one wrong lead-in tube is a plain miss of that tube, and isn't taken for slips" {
  // 1 in 6, 18 and 54. Parts in tubes A and B would give 18 and 54.
  tab = open_with(Session {
    ticket: Ticket { skill: :leftover, level: 3, seed: 81241, minimum: :twenty },
  })

  run_plan(tab, [(20, 180), (29, 58), (27, 54), (20, 40)])
  expect headings(tab)
    == ["Tube A is too weak for 45 µg/mL", "Tube C inherits the error", "Tube D inherits the error"]
  expect details(tab)[0]
    == "20 µL from the stock in a total of 200 µL is a factor of 10. That brings it to 1 in 10, and "
      + "the target is 1 in 6. No later tube can make it stronger. For tube B to reach the target, "
      + "tube A has to be 1 in 2."
  expect advice(tab)[0] == "From full strength, the factor to make is 2."
  expect flagged(tab) == ["Tube A"] and coming_back(tab) == []
  run_plan(tab, [(20, 20)])
  expect tab.is_visible("Plan accepted")
}

test "a 0 too many in the lead-in tube has her mend that tube, and no other" {
  tab = after_running(:leftover, 3, 1, [(20, 1000), (25, 100), (24, 96), (20, 80)])
  expect headings(tab) == [
    "Tube A is too weak for 50 µg/mL",
    "Tube C inherits the error",
    "Tube D inherits the error",
    "Tube A overflows",
  ]

  expect advice(tab)[0] == "From full strength, the factor to make is 6."
  expect advice(tab)[1..3] == List.filled(2, "Mend tube A, and this strength will follow.")
  expect advice(tab)[3] == "With the right water, for a factor of 6, it will fit."
  expect flagged(tab) == ["Tube A"] and coming_back(tab) == []
}
