// Explains how a problem's working plan was arrived at.
import ./notation { bare_volume, ratio, times, vessel, volume }
import ./plan { tenths_per_microliter }
import ./problem { Problem }
import ./strength { per_microgram }

pub data Explained { instruction: Text, reason: Text }

// Shows how each target's factor follows from the strengths.
pub fn factors(problem: Problem) -> Text {
  sums = problem.request.targets.map(target => {
    weak = notation.number(target.factor.part * problem.stock_strength, target.factor.whole * per_microgram)
    "{notation.number(problem.stock_strength, per_microgram)} ÷ {weak} {notation.equals(target.factor)}"
  })

  "Divide the stock’s strength by the target’s, both in µg/mL, to get the factor: "
    + "{notation.listed(sums)}."
}

// Says how far one tube can go, and so why a plan may need several.
pub fn reach(problem: Problem) -> Text {
  kit = problem.request.kit
  "One tube can make a factor of at most {bare_volume(kit.capacity)} ÷ "
    + "{bare_volume(kit.pipette_min)} = {notation.number(kit.capacity, kit.pipette_min)}."
}

pub fn strategy(problem: Problem) -> Text {
  plan = problem.working_plan
  if plan.steps.size == 1 { return "{factors(problem)} One tube is enough." }
  product = plan.steps.map(step => times(step.factor())).join(" × ")
  "{factors(problem)} {reach(problem)} This plan takes steps of {product} = "
    + "{times(plan.factor_of(plan.steps.size))}. Its volumes are worked out from the last "
    + "tube back."
}

pub fn steps(problem: Problem) -> List<Explained> {
  plan = problem.working_plan
  plan.tubes().map(tube => {
    step = plan.step_for(tube)
    instruction = "{notation.title(tube)}: {volume(step.transfer)} from {vessel(step.source)} and "
      + "{volume(step.water)} of water, to make {ratio(plan.factor_of(tube))}"
    Explained { instruction, reason: reason(problem, tube) }
  })
}

fn reason(problem: Problem, tube: Size) -> Text {
  (plan, step) = (problem.working_plan, problem.working_plan.step_for(tube))
  target = problem.request.targets.first_where(it => plan.factor_of(tube).matches(it.factor))
  kept: Int = target?.amount else 0
  passed_on = plan.taken_from(tube)
  needed = kept + passed_on
  ideal = notation.number(needed * step.transfer, step.total() * tenths_per_microliter)
  choice = if needed == step.total() {
    "so take {volume(step.transfer)}"
  } else if needed * step.transfer < problem.request.kit.pipette_min * step.total() {
    "which is too little for the pipette, so take {volume(step.transfer)}"
  } else {
    "so round up and take {volume(step.transfer)}"
  }

  factor = times(step.factor())
  "{duty(kept, passed_on)} {bare_volume(needed)} ÷ {factor} is {ideal}, {choice}. The total is "
    + "{bare_volume(step.transfer)} × {factor} = {volume(step.total())}, and the rest of that is "
    + "water."
}

fn duty(kept: Int, passed_on: Int) -> Text {
  if passed_on == 0 { return "It has to hold {volume(kept)}." }
  if kept == 0 { return "It has to pass on {volume(passed_on)}." }
  "It has to keep {volume(kept)} and pass on {volume(passed_on)}."
}
