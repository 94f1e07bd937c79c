// Explains how a problem's working plan was arrived at.
import ./factor { Factor }
import ./notation { bare_volume, equals, parts_if_rounded, ratio, times, vessel, volume }
import ./plan { Plan, Step, tenths_per_microliter }
import ./problem { Problem }
import ./request { Kit }
import ./strength { Unit, per_microgram, per_nanogram }

pub data Explained { instruction: Text, reason: Text }

// Shows how each target's factor follows from the strengths.
pub fn factors(problem: Problem) -> Text {
  (stock, wanted) = (problem.stock_strength, problem.request.targets.map(it => it.factor))
  is_faint = wanted.any(it => it.part * stock < it.whole * per_microgram)
  (unit, size) = if is_faint {
    (Unit.nanograms, per_nanogram)
  } else {
    (Unit.micrograms, per_microgram)
  }

  sums = wanted.map(it => {
    weak = notation.number(it.part * stock, it.whole * size)
    "{notation.number(stock, size)} ÷ {weak} {equals(it)}{parts_if_rounded(it)}"
  })

  "Divide the stock’s strength by the target’s, both in {unit.label}, to get the factor: "
    + "{notation.listed(sums)}."
}

// Says how far one tube can go, and so why a plan may need several.
pub fn reach(problem: Problem) -> Text {
  kit = problem.request.kit
  "One tube can make a factor of at most {bare_volume(kit.capacity)} ÷ "
    + "{bare_volume(kit.pipette_min)} {equals(Factor { whole: kit.capacity, part: kit.pipette_min })}."
}

pub fn strategy(problem: Problem) -> Text {
  plan = problem.working_plan
  if plan.steps.size == 1 { return "{factors(problem)} One tube is enough." }

  // A job's plan can branch, and so have several ends.
  ends = plan.tubes().filter(tube => plan.taken_from(tube) == 0)
  routes =
    ends.map(tube => route(plan, tube) + (if ends.size > 1 { " to {vessel(tube)}" } else { "" }))
  "{factors(problem)} {reach(problem)} This plan takes {notation.listed(routes)}. Its volumes are "
    + "worked out from the last tube back."
}

fn route(plan: Plan, tube: Size) -> Text {
  terms = plan.chain_to(tube).map(it => times(plan.step_for(it).factor()))
  if terms.size == 1 { return "a step of {terms[0]}" }
  "steps of {terms.join(" × ")} {equals(plan.factor_of(tube))}"
}

pub fn steps(problem: Problem) -> List<Explained> {
  plan = problem.working_plan
  plan.tubes().map(tube => {
    (step, made) = (plan.step_for(tube), plan.factor_of(tube))
    instruction = "{notation.title(tube)}: {volume(step.transfer)} from {vessel(step.source)} and "
      + "{volume(step.water)} of water, to make {ratio(made)}{parts_if_rounded(made)}"
    Explained { instruction, reason: reason(problem, tube) }
  })
}

fn reason(problem: Problem, tube: Size) -> Text {
  (plan, step) = (problem.working_plan, problem.working_plan.step_for(tube))

  // A later tube of a target's strength is only there to pass it on.
  target = problem.request.targets.first_where(it => plan.tubes_at(it.factor).first() == tube)
  kept: Int = target?.amount else 0
  passed_on = plan.taken_from(tube)
  needed = kept + passed_on
  ideal = notation.number(needed * step.transfer, step.total() * tenths_per_microliter)

  // A sum with a rounded factor wouldn't come out, so that's done in parts.
  parts = step.factor().in_lowest_terms()
  (whole, part) = (notation.number(parts.whole, 1), notation.number(parts.part, 1))
  (opening, down, up) = if notation.is_rounded(parts) {
    (" Its step is {notation.parts(parts)}, and", "× {part} ÷ {whole}", "× {whole} ÷ {part}")
  } else {
    ("", "÷ {times(parts)}", "× {times(parts)}")
  }

  "{duty(kept, passed_on)}{opening} {bare_volume(needed)} {down} is {ideal}, "
    + "{choice(problem.request.kit, step, needed)}. The total is {bare_volume(step.transfer)} {up} = "
    + "{volume(step.total())}, and the rest of that is water."
}

// Says why a step takes more than would make just what's `needed`, if it does.
fn choice(kit: Kit, step: Step, needed: Int) -> Text {
  if needed == step.total() { return "so take {volume(step.transfer)}" }
  why = if needed * min(step.transfer, step.water) >= kit.pipette_min * step.total() {
    "so round up and"
  } else if step.water < step.transfer {
    "which leaves too little water for the pipette, so"
  } else {
    "which is too little for the pipette, so"
  }

  is_whole = step.total() % step.transfer == 0
  exactly = if is_whole { "" } else { ", the least that keeps both volumes to steps of 0.1 µL" }
  "{why} take {volume(step.transfer)}{exactly}"
}

fn duty(kept: Int, passed_on: Int) -> Text {
  if passed_on == 0 { return "It has to hold {volume(kept)}." }
  if kept == 0 { return "It has to pass on {volume(passed_on)}." }
  "It has to keep {volume(kept)} and pass on {volume(passed_on)}."
}
