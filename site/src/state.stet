// The page's state. The session is saved at every change, and the rest is derived from it.
import storage
import ./draft { Row }
import ./plan { Plan }
import ./playback
import ./problem { Problem }
import ./review { Review }
import ./scene
import ./session { Session }

live saved = storage.slot("dilution-ladder", Session {}, on.outside_change: playback.stop())

pub live ticket = @saved.value.ticket
pub live draft = @saved.value.draft
pub live stage = @saved.value.stage
live last_run = @saved.value.last_run

pub live problem = Problem(@ticket)
pub live review = @last_run.map(plan => Review(@problem.request, plan))
pub live is_edited_since_run = @last_run is not none and @draft.plan() != @last_run

pub live faulty_tubes = if @is_edited_since_run or playback.frame is not none {
  []
} else {
  @review?.faulty_tubes() else []
}

// An edit empties its tube and those after it, so no tube shows a color that her plan wouldn't
// give.
live standing_plan = if @last_run is some(ran) {
  ran.first(@draft.steps_matching(ran))
} else {
  Plan { steps: [] }
}

pub live rack = {
  (stock_volume, tubes) = (@problem.request.kit.stock_volume, @draft.rows.size)
  if playback.frame is some(frame) {
    frame.scene(stock_volume, max(tubes, frame.plan.steps.size))
  } else {
    scene.after(stock_volume, @standing_plan, tubes)
  }
}

pub fn set_row(tube: Size, row: Row) {
  playback.stop()
  @saved.change(it => it.draft.set_row(tube, row))
}

pub fn add_tube() {
  playback.stop()
  @saved.change(it => it.draft.add_tube())
}

pub fn remove_tube(tube: Size) {
  playback.stop()
  @saved.change(it => it.draft.remove_tube(tube))
}

// The run is saved before it's played, so nothing depends on the playing being finished.
pub fn run_plan() {
  standing = @standing_plan.steps.size
  @saved.change(it => it.run())
  ran = @review else return
  made = ran.bench.tubes_made()

  // Tubes that are still standing needn't be made again, unless that's all there is to watch.
  playback.play(ran.plan, if standing < made { standing + 1 } else { 1 }, made)
}

pub fn next_problem() {
  playback.stop()
  seed = u32(Random.below(1 << 32))
  @saved.change(it => it.move_on(it.progress.next_skill(), seed))
}
