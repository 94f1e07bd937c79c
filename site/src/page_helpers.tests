// Opens the page, works its controls and reads it back, for any page test.
import json
import test_tabs { BrowserTab, css, open_blank_tab, open_tab, wait }
import ./figures { Figures, TypedStrength }
import ./notation
import ./problem { Problem, Ticket }
import ./session { Session }

// Both of these have a 20 µL pipette and 500 µL tubes.
// From 30 µL of blue at 2 mg/mL, make 200 µL at 1 in 40.
pub const two_steps = Session { ticket: Ticket { skill: :factors, level: 1, seed: 156 } }

// From 50 µL of red at 500 µg/mL, make 200 µL each at 1 in 10 and 1 in 100.
pub const two_targets = Session { ticket: Ticket { skill: :leftover, level: 1, seed: 135 } }

pub const storage_key = "dilution-ladder"

// Opens the page in a browser that has this text saved, whether or not it's a session.
pub fn open_saved(saved: Str) -> BrowserTab {
  tab = open_blank_tab()
  tab.store(:local, storage_key, saved)
  tab.visit("/")
  tab
}

pub fn open_with(session: Session) -> BrowserTab { open_saved(json.encode(session)) }

pub fn open_problem(tab: BrowserTab) -> Problem {
  saved = tab.stored(:local, storage_key) else panic("nothing is saved")
  session = json.decode<Session>(saved)
  if session.job is some(job) { Problem.of_job(job) } else { Problem(session.ticket) }
}

// Types (transfer, water) for each tube, and adds tubes as they're needed.
pub fn write_plan(tab: BrowserTab, steps: [(Int, Int)]) {
  type_plan(tab, steps.map(((transfer, water)) => ("{transfer}", "{water}")))
}

pub fn type_plan(tab: BrowserTab, steps: [(Text, Text)]) {
  for i, (transfer, water) in steps {
    tube = notation.vessel(i + 1)
    if not tab.is_visible("Water in {tube}") { tab.click("Add a tube") }
    tab.type("Transfer into {tube}", transfer)
    tab.type("Water in {tube}", water)
  }
}

pub fn run_plan(tab: BrowserTab, steps: [(Int, Int)]) {
  write_plan(tab, steps)
  tab.click("Run the plan")
  wait(20s)
}

// Whether the style that the page gave an element has this in it. It makes a test run in Chromium.
pub fn has_style(tab: BrowserTab, selector: Str, part: Str) -> Bool {
  (tab.attribute(css(selector), "style") else "").contains(part)
}

fn type_strength(tab: BrowserTab, label: Str, typed: TypedStrength) {
  tab.type(label, typed.number)
  tab.type("{label}, unit", typed.unit.label)
}

// Opens the form if it isn't open, fills it in and sends it.
pub fn enter_job(tab: BrowserTab, figures: Figures) {
  if not tab.is_visible("Open the job") { tab.click(css(".opener")) }
  type_strength(tab, "Stock’s strength", figures.stock_strength)
  tab.type("Stock’s volume", figures.stock_volume)
  tab.type("Pipette’s minimum", figures.pipette_min)
  tab.type("Tubes’ capacity", figures.capacity)
  for i, target in figures.targets {
    tab.type("Amount {i + 1}", target.amount)
    type_strength(tab, "Strength {i + 1}", target.strength)
  }

  tab.click("Open the job")
}

pub fn in_a_job(figures: Figures) -> BrowserTab {
  tab = open_tab("/")
  enter_job(tab, figures)
  tab
}

// As in "Parts and totals · Level 1".
pub fn topic(tab: BrowserTab) -> Text {
  [shown] = tab.texts(css(".request .eyebrow")) else panic("the card hasn't just one topic")
  shown
}

// Each of these has one item for each finding, in order.
pub fn headings(tab: BrowserTab) -> List<Text> { tab.texts(css(".finding h3")) }

pub fn details(tab: BrowserTab) -> List<Text> { tab.texts(css(".finding .detail")) }

pub fn advice(tab: BrowserTab) -> List<Text> { tab.texts(css(".finding .advice")) }
