// Everything that the page has to say about one run of a plan.
import ./bench { Bench }
import ./duty { Duty, Sizing }
import ./judge
import ./on_paper
import ./outcome { Outcome }
import ./plan { Plan, Step }
import ./reading { Reading }
import ./request { Kit, Request, Target }
import ./skill { Skill }

// A limit of the equipment that a step breaks.
pub type Limit = transfer_too_small | water_too_small | overflows | source_runs_dry
pub data Breach { tube: Size, limit: Limit }

pub type Review {
  pub readonly request: Request,
  pub readonly plan: Plan,
  pub readonly bench: Bench,
  pub readonly breaches: List<Breach>,
  pub readonly reading: Reading,
  // There's one for each of the request's targets, and they all follow the reading.
  pub readonly outcomes: List<Outcome>,
}
  // The page finds fault with a plan if it doesn't work, and only then.
  claim (@breaches.is_empty() and @outcomes.all(it => it is :met))
    == on_paper.works(@request, @plan.steps)
  // The bench that the ledger accounts for is this plan's.
  claim @bench.follows(@request.kit.stock_volume, @plan.steps, @bench.tubes_made())
  // No tube is charged with a limit that it keeps.
  claim every breach in @breaches { is_real(breach, @request.kit, @plan.steps) }

spec fn is_real(breach: Breach, kit: Kit, steps: [Step]) -> Bool {
  step = steps.get(breach.tube - 1) else return false
  match breach.limit {
    :transfer_too_small => step.transfer < kit.pipette_min
    :water_too_small => 0 < step.water < kit.pipette_min
    :overflows => step.transfer + step.water > kit.capacity
    :source_runs_dry => step.source < breach.tube
      and on_paper.taken_out(steps[..breach.tube], step.source)
        > on_paper.put_in(kit.stock_volume, steps, step.source)
  }
}

pub fn Review.new(request: Request, plan: Plan) -> Review {
  claim result.request == request and result.plan == plan

  finished = bench.run(request.kit.stock_volume, plan)
  var breaches = kit_breaches(request.kit, plan.steps)
  if finished.tubes_made() < plan.steps.size {
    breaches.push(Breach { tube: finished.tubes_made() + 1, limit: :source_runs_dry })
  }

  // No mistake is read into a plan that works.
  works = judge.accepts(request, plan)
  chosen = if works { reading.as_written(plan, request) } else { reading.likeliest(plan, request) }
  outcomes = request.targets.map(target => outcome.outcome_of(chosen, plan, finished, target))

  // The review finds nothing just when the judge accepts, and the judge is proved right.
  prove (breaches.is_empty() and outcomes.all(it => it is :met)) == works
  Review { request, plan, bench: finished, breaches, reading: chosen, outcomes }
}

fn kit_breaches(kit: Kit, steps: [Step]) -> List<Breach> {
  claim result.is_empty() == steps.all(step => kit.allows(step))
  claim every breach in result { is_real(breach, kit, steps) }

  var found = List<Breach>()
  for i, step in steps {
    tube = i + 1
    if not kit.can_pipette(step.transfer) {
      found.push(Breach { tube, limit: :transfer_too_small })
    }

    if not kit.can_pipette(step.water) { found.push(Breach { tube, limit: :water_too_small }) }
    if step.total() > kit.capacity { found.push(Breach { tube, limit: :overflows }) }
  }

  found
}

pub fn Review.is_accepted(self) -> Bool {
  claim result == on_paper.works(@request, @plan.steps)

  @breaches.is_empty() and @outcomes.all(it => it is :met)
}

// Whether a step asks for liquid that its source once had, but has already given away.
pub fn Review.forgot_earlier_draw(self, breach: Breach) -> Bool {
  step = @plan.step_for(breach.tube)
  breach.limit == :source_runs_dry and step.transfer <= @bench.vessels[step.source].filled
}

fn Review.shows(self, skill: Skill) -> Bool {
  match skill {
    :parts => @outcomes.any(it => it is :misread(found) and not found.as_parts.is_empty())
    :factors => @outcomes.any(it => it is :misread(found) and not found.added.is_empty())
    :leftover =>
      @outcomes.any(it => it is :drawn_down(_)) or @breaches.any(it => @forgot_earlier_draw(it))
  }
}

// The known mistakes that the plan shows.
pub fn Review.slips(self) -> List<Skill> {
  // Nobody is told of a mistake, or drilled on one, for a plan that works.
  claim if on_paper.works(@request, @plan.steps) { result.is_empty() }

  Skill.all.filter(skill => @shows(skill))
}

// The tubes whose steps need another look.
pub fn Review.faulty_tubes(self) -> List<Size> {
  blamed = @breaches.map(breach => breach.tube) + @outcomes.flat_map(tubes_to_blame)
  @plan.tubes().filter(tube => blamed.has(tube))
}

pub fn Review.sizing(self) -> Sizing { duty.as_written(@reading, @request) }

pub fn Review.duty_of(self, tube: Size) -> Duty { @sizing().duty_of(tube) }

// The tubes that hold a target that has been met, and have nothing against them. One that only has
// enough because the run stopped short isn't finished.
pub fn Review.finished_tubes(self) -> List<Size> {
  met = @request.targets.filter(target => judge.amount_at(@bench, target) >= target.amount)
  met.flat_map(target => @tubes_holding(target)).filter(tube => {
    not @faulty_tubes().has(tube) and @duty_of(tube).total() <= @plan.step_for(tube).total()
  })
}

pub fn Review.tubes_holding(self, target: Target) -> List<Size> {
  @reading.right_tubes(target.factor).filter(tube => (@bench.vessels.get(tube)?.left else 0) > 0)
}

fn tubes_to_blame(outcome: Outcome) -> List<Size> {
  match outcome {
    :misread(found) => found.slipped_tubes()
    :drawn_down(tube) | :too_little(tube) | :missed(_, tube) => [tube]
    :met | :interrupted | :inherited(_) | :unattempted => []
  }
}
