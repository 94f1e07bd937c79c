import ./helpers { plan_of }

test "a tube may have no water, but has to have a transfer" {
  expect Row { transfer: "0", water: "0" }.transfer_typo() == some(:no_transfer)
  expect Row { transfer: "0", water: "0" }.water_typo() is none
}

test "any text is either read or refused" (transfer: Text, water: Text) {
  row = Row { transfer, water }
  expect (row.step() is none) == (row.transfer_typo() is not none or row.water_typo() is not none)
}

test "blank tubes at the end are left out, but not those in the middle" {
  filled = Row { transfer: "20", water: "180" }
  expect Draft { rows: [filled, Row {}] }.plan() == plan_of([(0, 20, 180)])
  expect Draft { rows: [Row {}, filled] }.plan() is none
  expect Draft {}.plan() is none
}

test "removing a tube joins up the ladder around it" {
  var draft = Draft {}
  for _ in 0..9 { draft.add_tube() }
  expect draft.rows.map(row => row.source) == [0, 1, 2, 3, 4]
  draft.set_row(5, Row { source: 2 })
  draft.remove_tube(2)
  expect draft.rows.map(row => row.source) == [0, 1, 2, 1]
}

test "an edit to a tube that another tab has removed changes nothing" {
  before = Draft { rows: [Row { transfer: "20" }, Row { source: 1 }] }
  var draft = copy before
  draft.remove_tube(each(0, 3))
  draft.set_row(3, Row { water: "5" })
  draft.set_row(2, Row { source: 2 })
  expect draft == before
}
