// Decides whether a plan is accepted. It never sees the plan that a problem was built from.
import ./bench { Bench }
import ./on_paper
import ./plan { Plan, max_tubes, max_volume }
import ./request { Request, Target }

// How much liquid of exactly the target's strength is on the bench.
pub fn amount_at(bench: Bench, target: Target) -> Int {
  bench.vessels.sum(vessel => if vessel.factor.matches(target.factor) { vessel.left } else { 0 })
}

pub fn accepts(request: Request, plan: Plan) -> Bool {
  claim result == on_paper.works(request, plan.steps)
  claim never panics
  claim terminates

  finished = bench.run(request.kit.stock_volume, plan)
  prove finished.vessels.size <= max_tubes + 1
  prove every vessel in finished.vessels { vessel.left <= 2 * max_volume }
  plan.steps.all(step => request.kit.allows(step))
    and finished.tubes_made() == plan.steps.size
    and request.targets.all(target => amount_at(finished, target) >= target.amount)
}
