// All that the page remembers, and the moves that change it.
import json { Json }
import ./draft { Draft }
import ./on_paper
import ./plan { Plan }
import ./problem { Problem, Ticket }
import ./progress { Progress, repeats }
import ./review { Review }
import ./skill { Skill }

// A problem stays solved once any run has been accepted, so she can go on to try other plans.
pub type Stage = open | won | solved
Stage is Json

// Everyone starts with the same gentle problem.
const first_ticket = Ticket { skill: :parts, level: 1, seed: 368 }

pub data Session {
  ticket: Ticket = first_ticket,
  draft: Draft = Draft {},
  last_run: Plan? = none,
  stage: Stage = :open,
  progress: Progress = Progress {},
}

Session is Json

// Runs the draft, unless it has a typo.
pub fn Session.run(edit self) {
  // All that follows is about the plan that's written and the problem that's open.
  spec written = old @draft.plan()
  spec request = Problem(old @ticket).request
  spec works = written is some(plan) and on_paper.works(request, plan.steps)
  spec slips = if written is some(plan) { Review(request, plan).slips() } else { [] }
  spec was_open = old @stage == :open
  spec was_untried = old @last_run is none

  claim if written is none { identical(self, old self) } else { @last_run == written }
  claim @ticket == old @ticket and @draft.plan() == written

  // A first run that works earns one win, in the problem's own skill.
  claim if was_open and was_untried and works {
    @stage == :won and @progress.is_one_win_after(old @progress, @ticket.skill)
  }

  // A later one solves the problem and earns nothing, since she may have seen the working plan.
  claim if was_open and not was_untried and works {
    @stage == :solved and @progress == old @progress
  }

  // A run that doesn't work solves nothing, earns or costs no win, and lets her off no mistake.
  claim if not works {
    @stage == old @stage
      and (every skill: Skill {
        @progress.wins(skill) == old @progress.wins(skill)
          and @progress.repeats_owed(skill) >= min(old @progress.repeats_owed(skill), repeats)
      })
  }

  // Each mistake that's recognized in an unsolved problem is set to come back.
  claim if was_open {
    every slip in slips { @progress.repeats_owed(slip) == repeats }
  }

  // No other mistake is.
  claim every skill: Skill {
    slips.has(skill) or @progress.repeats_owed(skill) <= old @progress.repeats_owed(skill)
  }

  // What she tries after solving a problem is never held against her.
  claim if not was_open { @progress == old @progress and @stage == old @stage }

  plan = @draft.plan() else return
  @draft.rows.truncate(plan.steps.size)
  @record(Review(Problem(@ticket).request, plan))
}

fn Session.record(edit self, review: Review) {
  claim if old @stage == :open {
    every slip in review.slips() { @progress.repeats_owed(slip) == repeats }
  }

  is_first_run = @last_run is none
  @last_run = review.plan
  if @stage != :open { return }
  if not review.is_accepted() {
    for slip in review.slips() { @progress.record_slip(slip) }
  } else if is_first_run {
    @stage = :won
    @progress.record_win(@ticket.skill)
  } else {
    @stage = :solved
  }
}

// Sets a new problem on a skill, at the level that she has reached in it.
pub fn Session.move_on(edit self, skill: Skill, seed: u32) {
  claim @ticket.skill == skill and @ticket.level == old @progress.level(skill)
  claim @progress == old @progress and @last_run is none

  targets = Problem(@ticket).request.targets
  var ticket = Ticket { skill, level: @progress.level(skill), seed }
  while Problem(ticket).request.targets == targets { ticket.seed = ticket.seed +% 1 }
  self = Session { ticket, progress: @progress }
}

// Whether moving on would throw away something that she's in the middle of.
pub fn Session.has_unfinished_work(self) -> Bool {
  has_been_run = @last_run is not none and @draft.plan() == @last_run
  @stage == :open and not has_been_run and not @draft.rows.all(row => row.is_blank())
}
