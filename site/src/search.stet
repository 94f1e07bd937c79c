// Finds a plan for a request that wasn't written to fit one.
import ./factor { Factor, one_in, undiluted }
import ./plan { Plan, Step, max_tubes, stock, tenths_per_microliter }
import ./request { Kit, Request, Target }

// A target's tube takes whatever step it needs. Any other tube is a helper, and takes one of these.
const helper_steps = [2, 3, 4, 5, 10, 20, 50, 100]

// A tube before its volumes are known. It dilutes its source by `step`, and the stock by `factor`.
data Sketch { source: Size, step: Factor, factor: Factor, keep: Int }

// Gives a plan with the fewest tubes, of those that have one tube for each target and helpers for
// the rest. The first tube of a target's strength is the one that keeps it.
pub fn shortest_plan(request: Request) -> Plan? {
  targets = request.targets.sorted_by(it => it.factor.approximate())
  for tubes in targets.size..=max_tubes {
    plans = completions(request.kit, [], targets, tubes - targets.size)
    if plans.min_by(awkwardness) is some(best) { return best }
  }

  none
}

// Whole microliters are easier to set. After that, stock is dearer than water.
fn awkwardness(plan: Plan) -> (Size, Int, Int) {
  volumes = plan.steps.flat_map(step => [step.transfer, step.water])
  fractions = volumes.count(it => it % tenths_per_microliter != 0)
  (fractions, plan.taken_from(stock), plan.steps.sum(step => step.total()))
}

// Every plan that starts with `tubes`, and has the targets that are left and that many more
// helpers.
fn completions(kit: Kit, tubes: List<Sketch>, targets: [Target], helpers: Int) -> List<Plan> {
  // A helper that leads to no target only lengthens a plan, and no two idle ones can lead to the
  // same.
  if idle_helpers(tubes) > targets.size { return [] }

  // More tubes would only ask more of these, so there's no use going on if they don't fit.
  plan = with_volumes(kit, tubes) else return []
  next = targets.first() else return [plan]

  // A tube is weaker than its source, so any plan can be put in order from strong to weak. Only
  // that order is tried, and a helper of a target's strength comes after the target.
  weakest = tubes.last()?.factor else undiluted
  var found = List<Plan>()
  for source in 0..=tubes.size {
    start = if source == stock { undiluted } else { tubes[source - 1].factor }
    tube = Sketch { source, step: next.factor.over(start), factor: next.factor, keep: next.amount }
    found += completions(kit, copy tubes + [tube], targets[1..], helpers)
    if helpers == 0 { continue }
    for step in helper_steps.map(one_in) {
      factor = start.times(step)
      if weakest.is_weaker_than(factor) or not next.factor.is_weaker_than(factor) { continue }
      found += completions(
        kit,
        copy tubes + [Sketch { source, step, factor, keep: 0 }],
        targets,
        helpers - 1,
      )
    }
  }

  found
}

// Counts the helpers that no tube draws on yet.
fn idle_helpers(tubes: [Sketch]) -> Size {
  var count = 0
  for i, tube in tubes {
    if tube.keep == 0 and not tubes.any(it => it.source == i + 1) { count += 1 }
  }

  count
}

// Works from the last tube back, and makes each as small as it can be. That asks the least of its
// source too, so if these volumes don't fit the kit, none do.
fn with_volumes(kit: Kit, tubes: [Sketch]) -> Plan? {
  var taken = List.filled(tubes.size + 1, 0), steps = List<Step>()
  for i in reverse 0..tubes.size {
    step = try kit.smallest_step(tubes[i].source, tubes[i].step, tubes[i].keep + taken[i + 1])
    taken[step.source] += step.transfer
    steps.insert(0, step)
  }

  if taken[stock] > kit.stock_volume { none } else { Plan { steps } }
}
