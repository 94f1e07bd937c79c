// Practice problems come from a catalog, and jobs can be anything. These try generated ones.
import ./factor { undiluted }
import ./findings/finding
import ./generators { any_plan, some_jobs }
import ./helpers { figures_for, working_plan_as_worded }
import ./hints
import ./ledger
import ./plan { Step, max_tubes, max_volume }
import ./problem { Problem }
import ./review { Review }

test "a job's working plan is accepted as it's worded, and no strength of hers is rounded" (
  seed: u32,
) {
  for problem in some_jobs(seed) {
    review = Review(problem.request, working_plan_as_worded(problem))
    expect review.is_accepted() and finding.findings(problem, review).is_empty()
    for given in [problem.strength_at(undiluted)] + finding.deliveries(problem, review) {
      expect not given.contains("≈")
    }

    expect not hints.for_job(problem)[0].text.contains("÷ ≈")
  }
}

fn expect_a_reason_if_refused(problem: Problem, plan: Plan) {
  review = Review(problem.request, plan)
  expect finding.findings(problem, review).is_empty() == review.is_accepted()
  expect ledger.entries(problem, review).size == review.bench.vessels.size
}

test "any plan in any job is explained" (seed: u32, steps: List<Step>) {
  for problem in some_jobs(seed) { expect_a_reason_if_refused(problem, any_plan(steps)) }
}

test "the longest fractions and the largest volumes don't overflow" {
  // Each of these strengths has five digits, and shares no factor with the stock's.
  (stock, targets) = each(
    ("99.991 mg/mL", ["1 at 1.0001 µg/mL"]),
    ("99.991 mg/mL", ["1 at 9.9989 mg/mL"]),
    ("9.9991 µg/mL", ["1 at 0.10001 ng/mL"]),
  )

  problem = Problem.of_job(figures_for(stock, "9999.9 0.1 9999.9", targets).job())
  for transfer in [1, max_volume / 3, max_volume - 1] {
    for water in [1, max_volume] {
      steps = List.filled_by(max_tubes, i => Step { source: i, transfer, water })
      expect_a_reason_if_refused(problem, Plan { steps })
    }
  }
}
