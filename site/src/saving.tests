// The proofs stop at the session. These check that the page's buttons reach it with the right plan
// and problem, and that what's saved comes back, in any number of tabs.
import json
import test_tabs { BrowserTab, css, open_tab, role, wait }
import ./helpers { three_in_ten }
import ./minimum { Minimum }
import ./notation
import ./page_helpers {
  enter_job, open_problem, open_saved, open_with, run_plan, storage_key, topic, two_steps,
  write_plan,
}
import ./progress { Progress }
import ./session { Session }
import ./skill { Skill }

with test_tabs

type Try = right | parts_slip | typo

type Action =
  | run(Try)
  | run_and_wait(Try)
  | see_working_plan
  | practice(Skill)
  | skip
  | open_job
  | choose(Minimum)
  | start_over(Bool)
  | reload
  | switch_tabs

type Actions = List<Action> where it.size <= 10

// The README's rules, for a learner whose only mistake is parts for the total.
data Model {
  wins: List<Int> = [0, 0, 0],
  owed: Int = 0,
  skill: Skill = :parts,
  level: Int = 1,
  was_accepted: Bool? = none,
  is_solved: Bool = false,
  is_job: Bool = false,
  chosen: Minimum = :any,
  // What the open problem or job is known to have.
  in_force: Minimum = :twenty,
}

fn Model.run(edit self, is_right: Bool) {
  if is_right and @was_accepted is none and not @is_job {
    if @skill == :parts and @owed > 0 { @owed -= 1 } else { @wins[Int(@skill)] += 1 }
  }

  if not is_right and not @is_solved { @owed = 2 }
  @is_solved = @is_solved or is_right
  @was_accepted = is_right
}

fn Model.move_on(edit self, choice: Skill?) {
  least_won = Skill.all.min_by(it => @wins[Int(it)]) else panic("there are three skills")
  skill = choice else (if @owed > 0 { Skill.parts } else { least_won })
  level = min(@wins[Int(skill)] / 2 + 1, 3)
  self = Model { wins: @wins, owed: @owed, skill, level, chosen: @chosen, in_force: @chosen }
}

fn Model.offers_working_plan(self) -> Bool { @is_job or @was_accepted is not none }

fn write_try(tab: BrowserTab, kind: Try) {
  write_plan(tab, open_problem(tab).working_plan.steps.map(step => {
    (step.transfer / 10, (if kind == :parts_slip { step.total() } else { step.water }) / 10)
  }))

  if kind == :typo { tab.type("Water in tube A", "18o") }
}

fn act(tab: BrowserTab, edit model: Model, step: Action) {
  match step {
    :run(kind) | :run_and_wait(kind) => {
      write_try(tab, kind)
      tab.click("Run the plan")
      if step is :run_and_wait(_) { wait(10s) }
      if kind != :typo { model.run(kind == :right) }
    }
    :see_working_plan => if model.offers_working_plan() {
      if tab.is_visible("Skip to the result") { tab.click("Skip to the result") }
      tab.click(role(:tab, "A working plan"))
    }
    :practice(skill) => {
      tab.click("Practice {skill.title}")
      if tab.is_visible("Leave it") { tab.click("Leave it") }
      model.move_on(skill)
    }
    :skip => {
      tab.click(if model.is_job { "Back to practice" } else { "Skip this problem" })
      if tab.is_visible("Leave it") { tab.click("Leave it") }
      model.move_on(none)
    }
    :open_job => {
      enter_job(tab, three_in_ten())
      if tab.is_visible("Leave it") { tab.click("Leave it") }
      model = Model {
        wins: model.wins,
        owed: model.owed,
        is_job: true,
        chosen: model.chosen,
        in_force: :ten,
      }
    }
    :choose(minimum) => {
      tab.type("My pipette’s minimum", minimum.label())
      model.chosen = minimum
    }
    :start_over(is_sure) => {
      tab.click("Start over")
      tab.click(if is_sure { "Erase my progress" } else { "Cancel" })
      if is_sure { model = Model {} }
    }
    :reload => tab.reload()
    :switch_tabs => {}
  }
}

fn expect_to_show(tab: BrowserTab, model: Model) {
  title = if model.is_job { "Your own job" } else { "{model.skill.title} · Level {model.level}" }
  expect topic(tab) == title
  expect tab.texts(css(".targets strong")).map(it => copy it.cut_text(" at ").0)
    == open_problem(tab).request.targets.map(target => notation.volume(target.amount))

  on_card = tab.texts(css(".kit dd"))[2]
  expect model.in_force == :any or on_card == model.in_force.label()
  expect tab.value("My pipette’s minimum") == model.chosen.name
  expect tab.is_visible("From your next problem")
    == (not model.is_job and model.chosen != :any and on_card != model.chosen.label())

  // A tab that's still playing a run holds back its result.
  if tab.is_visible("Skip to the result") { return }
  for i, wins in model.wins {
    expect tab.count(css(".progress li:nth-child({i + 1}) .earned")) == min(wins, 6)
  }

  expect tab.texts(css(".standing.owed"))
    == if model.owed == 0 {
      []
    } else {
      ["Coming back, {model.owed.with_noun("win", "wins")} to clear"]
    }

  expect tab.is_visible(role(:tab, "A working plan")) == model.offers_working_plan()
  if tab.count(css(".working-plan")) > 0 { return }
  expect tab.is_visible("Plan accepted") == (model.was_accepted == true)
  expect tab.is_visible("Not there yet") == (model.was_accepted == false)
  expect tab.is_visible("Next problem") == (model.is_solved and not model.is_job)
}

fn follow(actions: [Action]) {
  var model = Model { wins: [1, 1, 1] }
  var tabs = [
    open_with(Session { progress: Progress { parts: 1, factors: 1, leftover: 1 } }),
    open_tab("/"),
  ]
  for step in actions {
    if step is :switch_tabs { tabs.swap(0, 1) }
    act(tabs[0], edit model, step)
    for tab in tabs { expect_to_show(tab, model) }
  }
}

test "two tabs keep the same score as a plain model, whatever she does" (actions: Actions) {
  follow(actions)
}

test "neither a reload nor a second tab gives her another first run" {
  follow([
    :run(:parts_slip),
    :see_working_plan,
    each(Action.reload, Action.switch_tabs),
    :run_and_wait(:right),
  ])
}

test "a working plan that's out in one tab is put away when another moves on or starts over" {
  follow([
    :run(:right),
    :see_working_plan,
    :switch_tabs,
    each(Action.skip, Action.start_over(true)),
    :switch_tabs,
    :run_and_wait(:right),
  ])
}

test "a first run that's made in two tabs at once is one win" {
  follow([:run(:right), :switch_tabs, :run_and_wait(:right)])
}

test "a job that's run in two tabs at once earns nothing, and its mistake is owed in both" {
  follow(
    [:open_job, :run(:right), :switch_tabs, :run(:right), :open_job, :run(:parts_slip)]
      + [:switch_tabs, :run_and_wait(:right), :reload, :skip, :run_and_wait(:right)]
  )
}

test "a choice gives no second first run, and one score is kept across pipettes and tabs" {
  follow(
    [:run(:parts_slip), :switch_tabs, :choose(:two), :run_and_wait(:right), :skip, :run(:right)]
      + [:switch_tabs, :choose(:hundred), :reload, :skip, :run_and_wait(:right), :open_job, :skip]
  )
}

test "a choice in another tab counts when she answers a question that was already up" {
  (first, second) = (open_with(two_steps), open_tab("/"))
  write_plan(first, [(20, 180)])
  first.click("Skip this problem")
  second.type("My pipette’s minimum", "2 µL")
  first.click("Leave it")
  for tab in [first, second] { expect tab.texts(css(".kit dd"))[2] == "2 µL" }
}

test "a win in another tab is kept when she answers a question that was already up" {
  (first, second) = (open_with(two_steps), open_tab("/"))
  write_plan(first, [(20, 180), (50, 150)])
  first.click("Skip this problem")
  run_plan(second, [])
  first.click("Leave it")
  expect first.count(css(".earned")) == 1 and second.count(css(".earned")) == 1
}

test "while storage is full she can work on, and what was saved isn't harmed" {
  tab = open_with(Session { ..two_steps, progress: Progress { parts: 3 } })
  saved = tab.stored(:local, storage_key)
  tab.set_storage_full(true)
  run_plan(tab, [(20, 180), (50, 150)])
  expect tab.is_visible("Plan accepted") and tab.count(css(".earned")) == 4
  expect tab.stored(:local, storage_key) == saved
  tab.set_storage_full(false)
  tab.click("Next problem")
  tab.reload()
  expect tab.count(css(".earned")) == 4
}

test "saved data that can't be read is set aside, and not written over" {
  damaged = `{"progress":{"parts":4},"stage":"lost"}`
  tab = open_saved(damaged)
  run_plan(tab, [(20, 180)])
  expect tab.count(css(".earned")) == 1 and tab.stored(:local, "{storage_key}.unread") == damaged
}

const unreadable_notice =
  "What this browser had saved couldn’t be read, so your plan and progress are starting afresh."

test "she's told when what was saved can't be read" {
  tab = open_saved(`{"progress":{"parts":4},"stage":"lost"}`)
  expect tab.count(css(".earned")) == 0 and tab.is_visible(unreadable_notice)
  expect not open_tab("/", browser: "new").is_visible(unreadable_notice)
}

test "however the saved text is damaged, her wins are shown or she's told" (at: u8, is_cut: Bool) {
  saved = json.encode(Session { ..two_steps, progress: Progress { parts: 4 } })
  (before, after) =
    (saved.first_bytes(at % saved.size), saved.bytes[at % saved.size..].utf8_lossy())
  tab = open_saved(if is_cut { before } else { "{before}\"{after}" })
  expect (tab.count(css(".earned")) == 4) != tab.is_visible(unreadable_notice)
}
