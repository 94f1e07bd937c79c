// All that the page remembers, and the moves that change it.
import json { Json }
import ./draft { Draft, Row }
import ./figures { Figures }
import ./job { Job }
import ./minimum { Minimum }
import ./on_paper
import ./plan { Plan }
import ./problem { Problem, Ticket }
import ./progress { Progress, repeats }
import ./request { Request }
import ./review { Review }
import ./skill { Skill }

// A problem stays solved once any run has been accepted, so she can go on to try other plans.
pub type Stage = open | won | solved
Stage is Json

// Everyone starts with the same gentle problem.
const first_ticket = Ticket { skill: :parts, level: 1, seed: 368 }

pub data Session {
  // While a job is open, this is the practice problem that she left for it.
  ticket: Ticket = first_ticket,
  draft: Draft = Draft {},
  last_run: Plan? = none,
  stage: Stage = :open,
  progress: Progress = Progress {},
  job: Job? = none,
  // These are the last job's, as she typed them.
  figures: Figures = Figures {},
  // This is none until she first chooses. So going back to Any never leaves the session blank,
  // which another tab would take for a start over.
  choice: Minimum? = none,
}

Session is Json

// What a run is judged against.
pub fn Session.request(self) -> Request {
  if @job is some(job) { job.request } else { Problem(@ticket).request }
}

// The pipette's minimum that her next practice problem is to have.
pub fn Session.minimum(self) -> Minimum { @choice else :any }

// All that she can do to a session, short of starting over.
pub type Move =
  | set_row(tube: Size, row: Row)
  | add_tube
  | remove_tube(tube: Size)
  | run
  // With no skill, the page chooses one.
  | move_on(skill: Skill?, seed: u32)
  | open_job(job: Job, figures: Figures)
  | choose(minimum: Minimum)

// No win is taken away, and a mistake is only made up for by winning a problem of its kind.
pub spec fn Session.keeps_progress_of(self, before: Session) -> Bool {
  is_win = before.stage == :open and @stage == :won
  every skill: Skill {
    made_up_for = if is_win and skill == before.ticket.skill { 1 } else { 0 }
    @progress.wins(skill) >= before.progress.wins(skill)
      and @progress.repeats_owed(skill)
        >= min(before.progress.repeats_owed(skill), repeats) - made_up_for
  }
}

// Nothing is gained but by a practice problem's first run, of a written plan that works.
pub spec fn Session.earns_its_gains_over(self, before: Session) -> Bool {
  has_gained = any skill: Skill {
    @progress.wins(skill) > before.progress.wins(skill)
      or @progress.repeats_owed(skill) < min(before.progress.repeats_owed(skill), repeats)
  }

  not has_gained
    or (before.job is none
      and before.last_run is none
      and before.draft.plan() is some(plan)
      and on_paper.works(Problem(before.ticket).request, plan.steps)
      and @last_run == plan
      and @progress.is_one_win_after(before.progress, before.ticket.skill))
}

pub fn Session.make(edit self, move: Move) {
  claim @keeps_progress_of(old self) and @earns_its_gains_over(old self)

  // A run is of the plan as it was written.
  claim if move is :run and old @draft.plan() is some(plan) { @last_run == plan }

  // It's scored as `run` claims.
  claim if move is :run { self == after_run(old self) }

  // Only a run changes the score, or solves a problem.
  claim move is :run or (@progress == old @progress and (@stage == old @stage or @stage == :open))

  // A problem has one first run. Editing the plan doesn't give her another.
  claim move is :move_on(_, _) | :open_job(_, _)
    or (@ticket == old @ticket
      and @job == old @job
      and (old @last_run is none or @last_run is not none))

  // Nor does moving on, which always leads to other targets. From a job, they're neither the job's
  // nor those of the problem that she left for it.
  claim if move is :move_on(_, _) {
    @job is none
      and @request().targets != (old self).request().targets
      and @request().targets != Problem(old @ticket).request.targets
  }

  // A job opens afresh. Her plan is kept if she was in a job already.
  claim if move is :open_job(job, _) {
    @job == job
      and @ticket == old @ticket
      and @last_run is none
      and @stage == :open
      and @draft == if old @job is none { Draft {} } else { old @draft }
  }

  // The last job's figures are kept until another opens.
  claim @figures == if move is :open_job(_, figures) { figures } else { old @figures }

  // Whatever she does in a job, she has no more wins for it, and no fewer repeats to make.
  claim if old @job is not none {
    every skill: Skill {
      @progress.wins(skill) == old @progress.wins(skill)
        and @progress.repeats_owed(skill) >= min(old @progress.repeats_owed(skill), repeats)
    }
  }

  // While a mistake is owed, the problem that the page chooses is of its kind.
  claim if move is :move_on(none, _) and not old @progress.owed.is_empty() {
    @progress.repeats_owed(@ticket.skill) > 0
  }

  // A new problem is at her own level, except that a repeat of adding is never above level 2.
  claim if move is :move_on(_, _) {
    own = @progress.level(@ticket.skill)
    is_repeat_of_adding = @ticket.skill == :factors and @progress.owed.has(:factors)
    @ticket.level == if is_repeat_of_adding { min(own, 2) } else { own }
  }

  // A new problem is set for the minimum that she chose, and has just that one.
  claim if move is :move_on(_, _) { @ticket.minimum == old @minimum() }
  claim if move is :move_on(_, _) and old @minimum().microliters is some(chosen) {
    @request().kit.pipette_min == chosen * 10
  }

  // Making a choice changes nothing else, and nothing else changes her choice.
  claim if move is :choose(minimum) {
    identical(self, Session { ..old self, choice: minimum })
  } else {
    @choice == old @choice
  }

  // So it never changes what her plan is held to, or looks like a start over.
  claim if move is :choose(_) { @request() == (old self).request() and self != Session {} }

  match move {
    :set_row(tube, row) => @draft.set_row(tube, row)
    :add_tube => @draft.add_tube()
    :remove_tube(tube) => @draft.remove_tube(tube)
    :run => @run()
    :move_on(skill, seed) => @move_on(skill else @progress.next_skill(), seed)
    :open_job(job, figures) => @open_job(job, figures)
    :choose(minimum) => @choice = minimum
  }
}

spec fn after_run(session: Session) -> Session {
  var after = session
  after.run()
  after
}

// Runs the draft, unless it has a typo.
fn Session.run(edit self) {
  // All that follows is about the plan that's written and the problem that's open.
  spec written = old @draft.plan()
  spec request = (old self).request()
  spec works = written is some(plan) and on_paper.works(request, plan.steps)
  spec slips = if written is some(plan) { Review(request, plan).slips() } else { [] }
  spec was_open = old @stage == :open
  spec can_win = old @last_run is none and old @job is none

  claim if written is none { identical(self, old self) } else { @last_run == written }
  claim @ticket == old @ticket and @job == old @job and @figures == old @figures
  claim @draft.plan() == written and @choice == old @choice

  // A practice problem's first run that works earns one win, in the problem's own skill.
  claim if was_open and can_win and works {
    @stage == :won and @progress.is_one_win_after(old @progress, @ticket.skill)
  }

  // A later one solves the problem and earns nothing, since she may have seen the working plan. So
  // does any run of a job that works.
  claim if was_open and not can_win and works { @stage == :solved and @progress == old @progress }

  // A run that doesn't work solves nothing, earns or costs no win, and lets her off no mistake.
  claim if not works {
    @stage == old @stage
      and (every skill: Skill {
        @progress.wins(skill) == old @progress.wins(skill)
          and @progress.repeats_owed(skill) >= min(old @progress.repeats_owed(skill), repeats)
      })
  }

  // Each mistake that's recognized in an unsolved problem is set to come back.
  claim if was_open {
    every slip in slips { @progress.repeats_owed(slip) == repeats }
  }

  // No other mistake is.
  claim every skill: Skill {
    slips.has(skill) or @progress.repeats_owed(skill) <= old @progress.repeats_owed(skill)
  }

  // What she tries after solving a problem is never held against her.
  claim if not was_open { @progress == old @progress and @stage == old @stage }

  plan = @draft.plan() else return
  @draft.rows.truncate(plan.steps.size)
  @record(Review(@request(), plan))
}

fn Session.record(edit self, review: Review) {
  claim if old @stage == :open {
    every slip in review.slips() { @progress.repeats_owed(slip) == repeats }
  }

  can_win = @last_run is none and @job is none
  @last_run = review.plan
  if @stage != :open { return }
  if not review.is_accepted() {
    for slip in review.slips() { @progress.record_slip(slip) }
  } else if can_win {
    @stage = :won
    @progress.record_win(@ticket.skill)
  } else {
    @stage = :solved
  }
}

// Sets a new problem on a skill.
fn Session.move_on(edit self, skill: Skill, seed: u32) {
  claim @ticket.skill == skill and @ticket.level == old @progress.level_to_set(skill)
  claim @progress == old @progress and @last_run is none and @stage == :open
  claim @job is none and @figures == old @figures
  claim @choice == old @choice and @ticket.minimum == old @minimum()
  claim Problem(@ticket).request.targets != Problem(old @ticket).request.targets
  claim Problem(@ticket).request.targets != (old self).request().targets

  seen = [Problem(@ticket).request.targets, @job?.request.targets else []]
  var ticket = Ticket { skill, level: @progress.level_to_set(skill), seed, minimum: @minimum() }
  while seen.has(Problem(ticket).request.targets) { ticket.seed = ticket.seed +% 1 }
  self = Session { ticket, progress: @progress, job: none, figures: @figures, choice: @choice }
}

fn Session.open_job(edit self, job: Job, figures: Figures) {
  draft = if @job is none { Draft {} } else { @draft }
  self = Session { ticket: @ticket, draft, progress: @progress, job, figures, choice: @choice }
}

// Whether moving on would throw away something that she's in the middle of.
pub fn Session.has_unfinished_work(self) -> Bool {
  has_been_run = @last_run is not none and @draft.plan() == @last_run
  @stage == :open and not has_been_run and not @draft.rows.all(row => row.is_blank())
}
