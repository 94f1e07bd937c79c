// A plan as it's being typed, when any field may be blank or wrong.
import json { Json }
import ./plan { Plan, Step, max_tubes }
import ./typed_number { Typo, read_transfer, read_volume }

pub data Row { source: Size = 0, transfer: Text = "", water: Text = "" }
Row is Json

pub data Draft { rows: List<Row> = [Row {}] }
  where 1 <= rows.size <= max_tubes and (every i in 0..rows.size { rows[i].source <= i })

Draft is Json

pub fn Row.transfer_typo(self) -> Typo? {
  _ = read_transfer(@transfer) catch typo { return typo }
  none
}

pub fn Row.water_typo(self) -> Typo? {
  _ = read_volume(@water) catch typo { return typo }
  none
}

pub fn Row.step(self) -> Step? {
  transfer = read_transfer(@transfer) catch _ { return none }
  water = read_volume(@water) catch _ { return none }
  Step { source: @source, transfer, water }
}

pub fn Row.is_blank(self) -> Bool { @transfer.is_blank() and @water.is_blank() }

// Tubes at the end that were added but never filled in aren't part of the plan.
pub fn Draft.rows_in_use(self) -> Size {
  (@rows.find_last_where(row => not row.is_blank()) else 0) + 1
}

// Returns none if any field can't be read.
pub fn Draft.plan(self) -> Plan? {
  claim (result is none) == @rows[..@rows_in_use()].any(row => row.step() is none)

  // Each step is its own row's, and nothing that's written is left out.
  claim if result is some(plan) {
    1 <= plan.steps.size <= @rows.size
      and (every i, row in @rows {
        if i < plan.steps.size {
          row.step() == plan.steps[i]
        } else {
          row.transfer.is_blank() and row.water.is_blank()
        }
      })
  }

  var steps = List<Step>()
  for row in @rows[..@rows_in_use()] { steps.push(try row.step()) }
  some(Plan { steps })
}

// How many of the plan's first steps are still written as they are there.
pub fn Draft.steps_matching(self, plan: Plan) -> Size {
  var count = 0
  while count < min(@rows.size, plan.steps.size) and @rows[count].step() == plan.steps[count] {
    count += 1
  }

  count
}

// A new tube draws on the last one, as in most ladders.
pub fn Draft.add_tube(edit self) {
  claim @rows.size == min(old @rows.size + 1, max_tubes)
  claim every i, row in old @rows { @rows[i] == row }

  if @rows.size < max_tubes { @rows.push(Row { source: @rows.size }) }
}

// Whatever drew on the removed tube then draws on that tube's own source.
pub fn Draft.remove_tube(edit self, tube: Size) {
  // What's typed for every other tube is kept.
  spec is_removed = old @rows.size > 1 and 1 <= tube <= old @rows.size
  claim @rows.size == old @rows.size - (if is_removed { 1 } else { 0 })
  claim every i, row in @rows {
    was = old @rows[if is_removed and i + 1 >= tube { i + 1 } else { i }]
    row.transfer == was.transfer and row.water == was.water
  }

  if @rows.size == 1 or not (1 <= tube <= @rows.size) { return }
  var rows = @rows
  removed = rows.remove(tube - 1)
  for edit row in rows {
    if row.source == tube {
      row.source = removed.source
    } else if row.source > tube {
      row.source -= 1
    }
  }

  @rows = rows
}

// Does nothing if there's no such tube, since another tab may have just removed it.
pub fn Draft.set_row(edit self, tube: Size, row: Row) {
  claim @rows.size == old @rows.size
  claim every i, was in old @rows {
    @rows[i] == if i + 1 == tube and row.source < tube { row } else { was }
  }

  if 1 <= tube <= @rows.size and row.source < tube { @rows[tube - 1] = row }
}
