// What became of each target, and why.
import ./bench { Bench }
import ./judge
import ./misreading { Misreading }
import ./plan { Plan }
import ./request { Request, Target }

pub type Outcome =
  | met
  // A tube would have had the right strength, but the run stopped short.
  | interrupted
  // The tube was right and held enough, until some of it was drawn off.
  | drawn_down(tube: Size)
  | too_little(tube: Size)
  | misread(Misreading)
  // The tube's own step is right, but it draws on a tube that missed an earlier target.
  | inherited(tube: Size)
  // No known habit explains the strength. `culprit` is where the chain went astray.
  | missed(tube: Size, culprit: Size)
  | unattempted

pub fn tubes_at(plan: Plan, target: Target) -> List<Size> {
  plan.tubes().filter(tube => plan.factor_of(tube).is_one_in(target.factor))
}

pub fn outcome_of(request: Request, plan: Plan, bench: Bench, target: Target) -> Outcome {
  claim (result is :met) == (judge.amount_at(bench, target) >= target.amount)
  claim if result is :drawn_down(tube) {
    bench.vessels[tube].left < target.amount <= bench.vessels[tube].filled
  }

  if judge.amount_at(bench, target) >= target.amount { return :met }
  right_tubes = tubes_at(plan, target)
  last = right_tubes.last() else return wrong_strength(request, plan, target)
  if bench.tubes_made() < plan.steps.size { return :interrupted }
  drawn_down = right_tubes.first_where(tube => {
    bench.vessels[tube].left < target.amount <= bench.vessels[tube].filled
  })

  if drawn_down is some(tube) { :drawn_down(tube) } else { :too_little(last) }
}

fn wrong_strength(request: Request, plan: Plan, target: Target) -> Outcome {
  claim result is :misread(_) | :inherited(_) | :missed(_, _) | :unattempted

  // The tubes above a right one aren't trusted too, since two slips can land on a target by luck.
  trusted = request.targets.flat_map(it => tubes_at(plan, it))
  latest_first = spare_tubes(request, plan).reversed()
  explanation = misreading.explain(plan, latest_first, target.factor, trusted: trusted)
  if explanation is some(found) { return :misread(found) }

  tube = intended_tube(request, plan, target) else return :unattempted
  if inherits_error(request, plan, tube, target) { return :inherited(tube) }

  // Water can't be taken out again, so a chain is lost at the first tube that's too weak.
  too_weak = plan.chain_to(tube).first_where(it => plan.factor_of(it).is_weaker_than(target.factor))
  :missed(tube, too_weak else tube)
}

// The tubes that don't have any target's strength.
fn spare_tubes(request: Request, plan: Plan) -> List<Size> {
  plan.tubes().filter(tube => request.targets.all(it => not tubes_at(plan, it).has(tube)))
}

// A plan doesn't say which tube is for which target. A ladder ends with what it was built for, so
// this pairs the last spare tubes with the targets that have no tube, both from strong to weak.
fn intended_tube(request: Request, plan: Plan, target: Target) -> Size? {
  unmade = request.targets.filter(it => tubes_at(plan, it).is_empty()).sorted_by(it => it.factor)
  spare = spare_tubes(request, plan)
  last_spare = spare[max(spare.size - unmade.size, 0)..]
  last_spare.sorted_by(tube => plan.factor_of(tube).approximate()).get(try unmade.find(target))
}

fn inherits_error(request: Request, plan: Plan, tube: Size, target: Target) -> Bool {
  step = plan.step_for(tube)
  request.targets.any(earlier => {
    intended_tube(request, plan, earlier) == step.source
      and earlier.factor * step.total() == target.factor * step.transfer
  })
}
