// The page's state. The session is saved at every change, and the rest is derived from it.
import storage
import ./draft { Row }
import ./figures { Figures }
import ./job { Job }
import ./minimum { Minimum }
import ./plan { Plan }
import ./playback
import ./problem { Problem }
import ./review { Review }
import ./scene
import ./session { Move, Session }
import ./skill { Skill }

pub table Showing | title: Str {
  her_plan        | "Your plan"
  working_plan    | "A working plan"
}

live saved = storage.slot("dilution-ladder", Session {}, on.outside_change: follow_other_tab())

// The session as this tab last knew it, to tell what another tab has changed.
var last_known = @saved.value

// This lasts until her next move, which sets the old text aside.
pub live is_unreadable = @saved.is_unreadable

// Which plan is on the rack.
pub var showing = Showing.her_plan

pub live ticket = @saved.value.ticket
pub live is_job = @open_job is not none
pub live last_figures = @saved.value.figures
pub live chosen_minimum = @saved.value.minimum()
pub live draft = @saved.value.draft
pub live has_unfinished_work = @saved.value.has_unfinished_work()
live last_run = @saved.value.last_run
live open_job = @saved.value.job

// A view that keeps something about the open problem has this as its key. The ticket alone won't
// do, since starting over on the first problem leads to that same problem.
pub var fresh_starts = 0
pub live sitting = (@ticket, @open_job, @fresh_starts)

// While a run plays, the score is shown as it was before, so as not to give the result away.
var before_run = Session {}
pub live is_running = playback.frame is not none and @showing == :her_plan
pub live stage = if @is_running { @before_run.stage } else { @saved.value.stage }
pub live progress = if @is_running { @before_run.progress } else { @saved.value.progress }

pub live problem = if @open_job is some(job) { Problem.of_job(job) } else { Problem(@ticket) }
pub live review = @last_run.map(plan => Review(@problem.request, plan))
pub live working_review = Review(@problem.request, @problem.working_plan)
pub live is_edited_since_run = @last_run is not none and @draft.plan() != @last_run

// The open practice problem has another minimum than the volume that she chose.
pub live is_choice_pending =
  not @is_job and not @chosen_minimum.is_met_by(@problem.request.kit.pipette_min)

// Her last run, for as long as it's a fair picture of the plan that's written.
pub live current_review = if @is_edited_since_run or @is_running { none } else { @review }

// An edit empties its tube and those after it, so no tube shows a color that her plan wouldn't
// give.
live standing_plan = if @last_run is some(ran) {
  ran.first(@draft.steps_matching(ran))
} else {
  Plan { steps: [] }
}

pub live rack = {
  stock_volume = @problem.request.kit.stock_volume
  (plan, tubes) = match @showing {
    :her_plan => (@standing_plan, @draft.rows.size)
    :working_plan => (@problem.working_plan, @problem.working_plan.steps.size)
  }

  if playback.frame is some(frame) {
    frame.scene(stock_volume, max(tubes, frame.plan.steps.size))
  } else {
    scene.after(stock_volume, plan, tubes)
  }
}

// The review that the rack's tubes are marked by.
pub live rack_review = match @showing {
  :her_plan => @current_review
  :working_plan => if playback.frame is none { some(@working_review) } else { none }
}

// In practice the working plan would give the answer away, so it's never out before a first run.
tested claim @showing == :her_plan or @last_run is not none or @is_job

// The result that's shown is for her last run, on the problem that's open.
tested claim @review?.plan == @last_run
  and (@review is none or @review?.request == @problem.request)

// Every write to the saved session goes through here, apart from erasing it.
fn save(move: Move) {
  @saved.change(it => {
    before = copy it
    it.make(move)
    keep_progress(before, it)
  })

  @last_known = @saved.value
}

// A slot's closure can't have a claim, so it calls this.
fn keep_progress(before: Session, after: Session) {
  proved require after.keeps_progress_of(before) and after.earns_its_gains_over(before)
}

pub fn set_row(tube: Size, row: Row) {
  playback.stop()
  save(:set_row(tube, row))
}

pub fn add_tube() {
  playback.stop()
  save(:add_tube)
}

pub fn remove_tube(tube: Size) {
  playback.stop()
  save(:remove_tube(tube))
}

// The run is saved before it's played, so nothing depends on the playing being finished.
pub fn run_plan() {
  // A run that's still playing has been saved already, but she hasn't seen its result.
  if not @is_running { @before_run = @saved.value }
  return_to_her_plan()
  standing = @standing_plan.steps.size
  save(:run)
  ran = @review else return
  made = ran.bench.tubes_made()

  // Tubes that are still standing needn't be made again, unless that's all there is to watch.
  playback.play(ran.plan, if standing < made { standing + 1 } else { 1 }, made)
}

fn return_to_her_plan() {
  playback.stop()
  @showing = :her_plan
}

// A session with nothing in it is all that this tab sees of a start over in another. A choice of
// minimum leaves the rack alone, as it does when it's made here.
fn follow_other_tab() {
  now = @saved.value
  is_blank = now == Session {}
  is_only_a_choice = now != @last_known and now == Session { ..@last_known, choice: now.choice }
  @last_known = now
  if is_blank or not is_only_a_choice { return_to_her_plan() }
  if is_blank { @fresh_starts += 1 }
}

pub fn show(choice: Showing) {
  return_to_her_plan()
  if choice == :working_plan {
    @showing = :working_plan
    playback.play(@problem.working_plan, 1, @problem.working_plan.steps.size)
  }
}

// With no skill, the page chooses one.
pub fn move_on(skill: Skill?) {
  return_to_her_plan()
  save(:move_on(skill, u32(Random.below(1 << 32))))
}

pub fn start_job(job: Job, figures: Figures) {
  return_to_her_plan()
  save(:open_job(job, figures))
}

// This leaves the rack as it is, even while it's playing.
pub fn choose(minimum: Minimum) { save(:choose(minimum)) }

pub fn erase_progress() {
  return_to_her_plan()
  @saved.set(Session {})
  @last_known = @saved.value
  @fresh_starts += 1
}
