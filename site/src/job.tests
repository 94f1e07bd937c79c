// Practice problems come from a catalog, and jobs can be anything. These try generated ones.
import random
import ./draft { Draft, Row }
import ./factor { undiluted }
import ./findings/finding
import ./helpers { any_plan, figures_for, request_for }
import ./hints
import ./ledger
import ./plan { Step, max_tubes, max_volume }
import ./problem { Problem }
import ./request { Target }
import ./review { Review }
import ./strength { micrograms }
import ./walkthrough

fn any_strength(edit rng: random.Rng, unit: Str) -> Text {
  digits = [1, 2, 5, 10, 12, 25, 30, 40, 75, 90, 237, rng.between(1, 9999)][rng.below(12)]
  "{digits}{["", "", "", ".5"][rng.below(4)]} {unit}"
}

// Gives those of some drawn figures that open.
pub fn some_jobs(seed: u32) -> List<Problem> {
  var rng = random.new(seed), jobs = List<Problem>()
  for _ in 0..12 {
    (strong, weak) = [("mg/mL", "µg/mL"), ("µg/mL", "ng/mL"), ("µg/mL", "µg/mL")][rng.below(3)]
    kit = "{rng.between(20, 900)} {["0.5", "2", "10", "20"][rng.below(4)]} {[200, 1500, 9999][rng.below(3)]}"
    var targets = List<Text>()
    for _ in 0..rng.between(1, 3) {
      targets.push("{rng.between(1, 200)} at {any_strength(edit rng, weak)}")
    }

    figures = figures_for(any_strength(edit rng, strong), kit, targets.map(it => it[..]))
    jobs.push(Problem.of_job(figures.job() catch _ { continue }))
  }

  jobs
}

// A job whose working plan may have any shape. Every tube that feeds no other is a target.
pub fn branching_job(edit rng: random.Rng) -> Problem {
  loop {
    plan = Plan {
      steps: List.filled_by(rng.between(2, max_tubes), i => Step {
        source: max(rng.below(i + 1), rng.below(i + 1)),
        transfer: 200,
        water: 200 * [3, 4, 5, 7, 9][rng.below(5)],
      }),
    }

    kept = plan.tubes().filter(tube => plan.taken_from(tube) == 0 or rng.chance(0.3))
    factors = Set.of(kept.map(tube => plan.factor_of(tube).in_lowest_terms())).keys()
    if factors.size != kept.size or kept.size > max_targets { continue }
    targets = factors.sorted_by(it => it.whole).map(factor => Target { factor, amount: 200 })
    request = Request { ..request_for([]), targets }
    return Problem.of_job(Job { stock_strength: micrograms(1000), request, working_plan: plan })
  }
}

test "a job's working plan is accepted as it's worded, and no strength of hers is rounded" (
  seed: u32,
) {
  for problem in some_jobs(seed) {
    rows = walkthrough.steps(problem).map(step => {
      words = step.instruction.words().list()
      source = if words[5] == "the" { 0 } else { Int(words[6][0] - 'A') + 1 }
      Row { source, transfer: words[2], water: words[8] }
    })

    review = Review(problem.request, Draft { rows }.plan() else panic("a volume can't be read"))
    expect review.is_accepted() and finding.findings(problem, review).is_empty()
    for given in [problem.strength_at(undiluted)] + finding.deliveries(problem, review) {
      expect not given.contains("≈")
    }

    expect not hints.for_job(problem)[0].text.contains("÷ ≈")
  }
}

fn expect_a_reason_if_refused(problem: Problem, plan: Plan) {
  review = Review(problem.request, plan)
  expect finding.findings(problem, review).is_empty() == review.is_accepted()
  expect ledger.entries(problem, review).size == review.bench.vessels.size
}

test "any plan in any job is explained" (seed: u32, steps: List<Step>) {
  for problem in some_jobs(seed) { expect_a_reason_if_refused(problem, any_plan(steps)) }
}

test "the longest fractions and the largest volumes don't overflow" {
  // Each of these strengths has five digits, and shares no factor with the stock's.
  (stock, targets) = each(
    ("99.991 mg/mL", ["1 at 1.0001 µg/mL"]),
    ("99.991 mg/mL", ["1 at 9.9989 mg/mL"]),
    ("9.9991 µg/mL", ["1 at 0.10001 ng/mL"]),
  )

  problem = Problem.of_job(figures_for(stock, "9999.9 0.1 9999.9", targets).job())
  for transfer in [1, max_volume / 3, max_volume - 1] {
    for water in [1, max_volume] {
      steps = List.filled_by(max_tubes, i => Step { source: i, transfer, water })
      expect_a_reason_if_refused(problem, Plan { steps })
    }
  }
}
