import random
import ../factor { Factor }
import ../generators { any_plan }
import ../plan { Plan, Step, max_tubes, max_volume }
import ../problem { Ticket }
import ../request { Kit, Request }

test "a plan that's refused is always given a reason, and one that's accepted never is" (
  ticket: Ticket,
  steps: List<Step>,
) {
  problem = Problem(ticket)
  for plan in [any_plan(steps), problem.working_plan, problem.working_plan.first(1)] {
    review = Review(problem.request, plan)
    expect findings(problem, review).is_empty() == review.is_accepted()
  }
}

// Mending a step divides one long fraction by another, and steps with little water keep both of a
// fraction's terms long.
test "misses of the longest fractions don't overflow" (seed: u32) {
  var rng = random.new(seed)
  problem = Problem(Ticket { skill: :parts, level: 1, seed: 0 })
  kit = Kit { stock_volume: max_volume, pipette_min: 1, capacity: max_volume }
  for _ in 0..20 {
    var targets = List<Target>(), whole = 100_000
    for _ in 0..rng.between(1, 3) {
      whole = min(whole * [2, 3, 40, 9000][rng.below(4)] + rng.below(999), 9_000_000_000)
      targets.push(Target { factor: Factor { whole, part: 99_999 - rng.below(99) }, amount: 1 })
    }

    steps = List.filled_by(max_tubes, i => Step {
      source: max(i - rng.below(4) / 3, 0),
      transfer: [1, 997, max_volume, max_volume - rng.below(99)][rng.below(4)],
      water: [0, 1, 49_999, max_volume - rng.below(99)][rng.below(4)],
    })

    review = Review(Request { kit, targets }, Plan { steps })
    expect not findings(problem, review).is_empty()
  }
}
