// Jobs and plans that are made up from a seed or from generated values, for any subject's tests.
import random
import ./helpers { figures_for, request_for }
import ./job { Job, max_targets }
import ./plan { Plan, Step, max_tubes, max_volume }
import ./problem { Problem }
import ./request { Request, Target }
import ./strength { micrograms }

// Makes a plan out of generated steps, by pointing each at a vessel that exists.
pub fn any_plan(steps: [Step]) -> Plan {
  count = min(steps.size, max_tubes)
  Plan { steps: List.filled_by(count, i => Step { ..steps[i], source: steps[i].source % (i + 1) }) }
}

// The working plan, with mistakes of every kind, and perhaps a tube too many or too few.
pub fn spoiled(working: Plan, edit rng: random.Rng) -> Plan {
  var steps = List<Step>()
  for i in 0..min(working.steps.size + rng.between(-1, 2), max_tubes) {
    var step = working.steps[min(i, working.steps.size - 1)]
    step.source = if rng.chance(0.2) { rng.below(i + 1) } else { i }
    before = working.factor_of(min(i, working.steps.size - 1))
    water: Int = match rng.below(8) {
      0 | 1 => step.total()
      2 => step.water - step.transfer
      3 => min(step.water * Int(before.whole / before.part) - step.transfer, 90_000)
      4 => step.transfer * rng.below(12)
      else => step.water
    }

    // A job's step can have less water than dye, or so much that a slip couldn't be typed.
    step.water = water.clamp(0, max_volume)
    steps.push(step)
  }

  Plan { steps }
}

fn any_strength(edit rng: random.Rng, unit: Str) -> Text {
  digits = [1, 2, 5, 10, 12, 25, 30, 40, 75, 90, 237, rng.between(1, 9999)][rng.below(12)]
  "{digits}{["", "", "", ".5"][rng.below(4)]} {unit}"
}

// Gives those of some drawn figures that open.
pub fn some_jobs(seed: u32) -> List<Problem> {
  var rng = random.new(seed), jobs = List<Problem>()
  for _ in 0..12 {
    (strong, weak) = [("mg/mL", "µg/mL"), ("µg/mL", "ng/mL"), ("µg/mL", "µg/mL")][rng.below(3)]
    kit = "{rng.between(20, 900)} {["0.5", "2", "10", "20"][rng.below(4)]} {[200, 1500, 9999][rng.below(3)]}"
    var targets = List<Text>()
    for _ in 0..rng.between(1, 3) {
      targets.push("{rng.between(1, 200)} at {any_strength(edit rng, weak)}")
    }

    figures = figures_for(any_strength(edit rng, strong), kit, targets.map(it => it[..]))
    jobs.push(Problem.of_job(figures.job() catch _ { continue }))
  }

  jobs
}

// A job whose working plan may have any shape. Every tube that feeds no other is a target.
pub fn branching_job(edit rng: random.Rng) -> Problem {
  loop {
    plan = Plan {
      steps: List.filled_by(rng.between(2, max_tubes), i => Step {
        source: max(rng.below(i + 1), rng.below(i + 1)),
        transfer: 200,
        water: 200 * [3, 4, 5, 7, 9][rng.below(5)],
      }),
    }

    kept = plan.tubes().filter(tube => plan.taken_from(tube) == 0 or rng.chance(0.3))
    factors = Set.of(kept.map(tube => plan.factor_of(tube).in_lowest_terms())).keys()
    if factors.size != kept.size or kept.size > max_targets { continue }
    targets = factors.sorted_by(it => it.whole).map(factor => Target { factor, amount: 200 })
    request = Request { ..request_for([]), targets }
    return Problem.of_job(Job { stock_strength: micrograms(1000), request, working_plan: plan })
  }
}
