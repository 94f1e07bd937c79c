// The page's state. The session is saved at every change, and the rest is derived from it.
import storage
import ./draft { Row }
import ./plan { Plan }
import ./problem { Problem }
import ./review { Review }
import ./scene
import ./session { Session }

live saved = storage.slot("dilution-ladder", Session {})

pub live ticket = @saved.value.ticket
pub live draft = @saved.value.draft
pub live stage = @saved.value.stage
live last_run = @saved.value.last_run

pub live problem = Problem(@ticket)
pub live review = @last_run.map(plan => Review(@problem.request, plan))
pub live is_edited_since_run = @last_run is not none and @draft.plan() != @last_run
pub live faulty_tubes = if @is_edited_since_run { [] } else { @review?.faulty_tubes() else [] }

// An edit empties its tube and those after it, so no tube shows a color that her plan wouldn't
// give.
live standing_plan = if @last_run is some(ran) {
  ran.first(@draft.steps_matching(ran))
} else {
  Plan { steps: [] }
}

pub live rack = scene.after(@problem.request.kit.stock_volume, @standing_plan, @draft.rows.size)

pub fn set_row(tube: Size, row: Row) { @saved.change(it => it.draft.set_row(tube, row)) }

pub fn add_tube() { @saved.change(it => it.draft.add_tube()) }

pub fn remove_tube(tube: Size) { @saved.change(it => it.draft.remove_tube(tube)) }

pub fn run_plan() { @saved.change(it => it.run()) }

pub fn next_problem() {
  seed = u32(Random.below(1 << 32))
  @saved.change(it => it.move_on(it.progress.next_skill(), seed))
}
