// Decides whether a plan is accepted. It never sees the plan that a problem was built from.
import ./bench { Bench }
import ./on_paper
import ./plan { Plan, Step, max_tubes, max_volume }
import ./request { Request, Target }

// How much liquid of exactly the target's strength is on the bench.
pub fn amount_at(bench: Bench, target: Target) -> Int {
  bench.vessels.sum(vessel => if vessel.factor.matches(target.factor) { vessel.left } else { 0 })
}

pub fn accepts(request: Request, plan: Plan) -> Bool {
  claim result == on_paper.works(request, plan.steps)
  claim never panics
  claim terminates

  finished = bench.run(request.kit.stock_volume, plan)
  prove finished.vessels.size <= max_tubes + 1
  prove every vessel in finished.vessels { vessel.left <= 2 * max_volume }
  prove every target in request.targets { target.factor.whole <= 10_000_000_000 }
  prove every target in request.targets {
    if amount_at(finished, target) returns amount {
      finished.tubes_made() < plan.steps.size
        or amount == on_paper.yield_of(request.kit.stock_volume, plan.steps, target)
    }
  } by {
    if finished.tubes_made() == plan.steps.size {
      amount_is_yield(finished, request.kit.stock_volume, plan.steps, target)
    }
  }

  plan.steps.all(step => request.kit.allows(step))
    and finished.tubes_made() == plan.steps.size
    and request.targets.all(target => amount_at(finished, target) >= target.amount)
}

proof fn amount_is_yield(bench: Bench, stock_volume: Int, steps: [Step], target: Target) {
  require bench.follows(stock_volume, steps, steps.size)
  claim amount_at(bench, target) == on_paper.yield_of(stock_volume, steps, target)

  prove steps[..steps.size] == steps
  prove every i, vessel in bench.vessels {
    vessel.left == on_paper.remaining(stock_volume, steps, i)
      and vessel.factor.matches(target.factor)
        == (on_paper.all_parts(steps, i) * target.factor.part
          == on_paper.stock_parts(steps, i) * target.factor.whole)
  }
}
