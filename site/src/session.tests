import ./draft { Row }
import ./helpers { figures_for, three_in_ten }

// The first problem asks for 200 µL at 1 in 10.
fn try_volumes(edit session: Session, transfer: Str, water: Str) {
  session.draft.set_row(1, Row { transfer, water })
  session.run()
}

test "a first run that works is one win, however often it's run" {
  var session = Session {}
  for _ in 0..3 { try_volumes(edit session, "20", "180") }
  expect session.stage == :won and session.progress == Progress { parts: 1 }
}

test "a typo isn't a run" {
  var session = Session {}
  try_volumes(edit session, "20", "18o")
  expect session.last_run is none and session.has_unfinished_work()
  try_volumes(edit session, "20", "180")
  expect session.stage == :won
}

test "mending a mistake solves the problem, but the mistake still comes back" {
  var session = Session {}
  try_volumes(edit session, "20", "200")
  try_volumes(edit session, "20", "180")
  expect session.stage == :solved and session.progress == Progress { owed: [:parts, :parts] }
}

test "a mistake after a win isn't counted" {
  var session = Session {}
  try_volumes(edit session, "20", "180")
  try_volumes(edit session, "20", "200")
  expect session.stage == :won and session.progress == Progress { parts: 1 }
}

test "moving on keeps only the progress, and never sets the same targets twice running" {
  var session = Session { progress: Progress { factors: 2 } }
  try_volumes(edit session, "20", "200")
  session.move_on(:parts, first_ticket.seed)
  expect Problem(session.ticket).request.targets != Problem(first_ticket).request.targets
  session.move_on(:factors, 7)
  expect session == Session {
    ticket: Ticket { skill: :factors, level: 2, seed: 7 },
    progress: Progress { factors: 2, owed: [:parts, :parts] },
  }
}

test "changes that haven't been run are unfinished work, until the problem is solved" {
  var session = Session {}
  try_volumes(edit session, "20", "200")
  expect not session.has_unfinished_work()
  session.draft.set_row(1, Row { transfer: "20", water: "180" })
  expect session.has_unfinished_work()
  session.run()
  session.draft.set_row(1, Row { transfer: "25", water: "" })
  expect not session.has_unfinished_work()
}

fn open(edit session: Session, figures: Figures) { session.make(:open_job(figures.job(), figures)) }

test "a job's first run that works earns no win and clears no repeat" {
  progress = Progress { parts: 1, owed: List.filled(each(0..=2), Skill.parts) }
  var session = Session { progress }
  open(edit session, three_in_ten())
  try_volumes(edit session, "60", "140")
  expect session.stage == :solved and session.progress == progress
}

test "a mistake in a job comes back, until a run of that job has worked" {
  var session = Session {}
  open(edit session, three_in_ten())
  try_volumes(edit session, "60", "140")
  try_volumes(edit session, "60", "200")
  expect session.progress == Progress {}
  open(edit session, three_in_ten())
  session.run()
  expect session.progress == Progress { owed: [:parts, :parts] }
}

test "a job starts with a blank plan, and changing its figures keeps the one that she typed" {
  var session = Session {}
  try_volumes(edit session, "20", "20")
  open(edit session, three_in_ten())
  expect session.draft == Draft {} and session.last_run is none
  try_volumes(edit session, "60", "140")
  open(edit session, figures_for("1 mg/mL", "100 10 500", ["300 at 300 µg/mL"]))
  expect session.draft.rows == [Row { transfer: "60", water: "140" }]
  expect session.last_run is none and session.stage == :open
}

test "leaving a job leads neither to its targets nor to the problem that she left for it" {
  // Seed 156 asks for 200 µL at 1 in 40, as this job does in other terms.
  (asked, left) = (Ticket { skill: :factors, level: 1, seed: 156 }, first_ticket)
  figures = figures_for("0.6 mg/mL", "30 20 500", ["200 at 15,000 ng/mL"])
  expect figures.job().request.targets == Problem(asked).request.targets
  var session = Session { ticket: left }
  open(edit session, figures)
  tried = each(asked, left)
  session.make(:move_on(tried.skill, tried.seed))
  expect session.request().targets != Problem(tried).request.targets
  expect session.job is none and session.figures == figures
}

test "a saved job is read back only if its plan works" {
  var session = Session {}
  open(edit session, three_in_ten())
  saved = json.encode(session)
  expect json.try_decode<Session>(saved) == session
  expect json.try_decode<Session>(saved.replace(`"water":1400`, `"water":1401`)) is none
}

test "a choice counts from the next problem, and lasts through a run and a job" {
  var session = Session {}
  session.make(:choose(:fifty))
  expect session.request() == Problem(first_ticket).request
  try_volumes(edit session, "20", "180")
  expect session.stage == :won
  open(edit session, three_in_ten())
  expect session.request().kit.pipette_min == 100
  session.make(:move_on(none, 0))
  expect session.request().kit.pipette_min == 500
}

test "with Any chosen again, moving on sets what it would have if she'd never chosen" (seed: u32) {
  var never_chose = Session {}, went_back = Session {}
  went_back.make(:choose(:two))
  went_back.make(:choose(:any))
  never_chose.make(:move_on(none, seed))
  went_back.make(:move_on(none, seed))
  expect went_back.ticket == never_chose.ticket and went_back.ticket.minimum == :any
}

test "whichever pipette she chooses, moving on finds other targets than the ones that she left" (
  ticket: Ticket,
  minimum: Minimum,
) {
  var session = Session { ticket: Ticket { ..ticket, level: 1 } }
  left = session.request().targets
  session.make(:choose(minimum))
  session.make(:move_on(ticket.skill, ticket.seed))
  expect session.request().targets != left and minimum.is_met_by(session.request().kit.pipette_min)
}
