import ./draft { Row }

// The first problem asks for 200 µL at 1 in 10.
fn try_volumes(edit session: Session, transfer: Str, water: Str) {
  session.draft.set_row(1, Row { transfer, water })
  session.run()
}

test "a first run that works is one win, however often it's run" {
  var session = Session {}
  for _ in 0..3 { try_volumes(edit session, "20", "180") }
  expect session.stage == :won and session.progress == Progress { parts: 1 }
}

test "a typo isn't a run" {
  var session = Session {}
  try_volumes(edit session, "20", "18o")
  expect session.last_run is none and session.has_unfinished_work()
  try_volumes(edit session, "20", "180")
  expect session.stage == :won
}

test "mending a mistake solves the problem, but the mistake still comes back" {
  var session = Session {}
  try_volumes(edit session, "20", "200")
  try_volumes(edit session, "20", "180")
  expect session.stage == :solved and session.progress == Progress { owed: [:parts, :parts] }
}

test "a mistake after a win isn't counted" {
  var session = Session {}
  try_volumes(edit session, "20", "180")
  try_volumes(edit session, "20", "200")
  expect session.stage == :won and session.progress == Progress { parts: 1 }
}

test "moving on keeps only the progress, and never sets the same targets twice running" {
  var session = Session { progress: Progress { factors: 2 } }
  try_volumes(edit session, "20", "200")
  session.move_on(:parts, first_ticket.seed)
  expect Problem(session.ticket).request.targets != Problem(first_ticket).request.targets
  session.move_on(:factors, 7)
  expect session == Session {
    ticket: Ticket { skill: :factors, level: 2, seed: 7 },
    progress: Progress { factors: 2, owed: [:parts, :parts] },
  }
}

test "changes that haven't been run are unfinished work, until the problem is solved" {
  var session = Session {}
  try_volumes(edit session, "20", "200")
  expect not session.has_unfinished_work()
  session.draft.set_row(1, Row { transfer: "20", water: "180" })
  expect session.has_unfinished_work()
  session.run()
  session.draft.set_row(1, Row { transfer: "25", water: "" })
  expect not session.has_unfinished_work()
}
