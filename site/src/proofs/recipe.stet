// Why a plan that follows its recipe works, one condition at a time.
part of recipe

proof fn passes_on_once(steps: [Step], vessel: Int) {
  require 0 <= vessel and (every i, step in steps { step.source == i })
  decreases steps.size
  claim on_paper.taken_out(steps, vessel) == (steps.get(vessel)?.transfer else 0)

  if steps.size > 0 { passes_on_once(steps[..steps.size - 1], vessel) }
}

proof fn never_runs_dry(recipe: Recipe, steps: [Step], stock_volume: Int) {
  require recipe.is_followed_by(steps, 0) and stock_volume >= steps[0].transfer
  claim on_paper.never_runs_dry(stock_volume, steps)
}

proof fn has_its_strength(recipe: Recipe, steps: [Step], vessel: Int) {
  require recipe.is_followed_by(steps, 0) and 0 <= vessel <= steps.size
  decreases vessel
  claim on_paper.all_parts(steps, vessel)
    == on_paper.stock_parts(steps, vessel) * product(recipe.rungs, vessel)

  if vessel > 0 { has_its_strength(recipe, steps, vessel - 1) }
}

proof fn keeps_its_amount(recipe: Recipe, steps: [Step], stock_volume: Int, at: Int) {
  require recipe.is_followed_by(steps, 0) and on_paper.never_runs_dry(stock_volume, steps)
  require 0 <= at < steps.size
  claim every target: Target {
    if target.factor.part == 1 and target.factor.whole == product(recipe.rungs, at + 1) {
      on_paper.yield_of(stock_volume, steps, target)
        >= recipe.rungs[at].keep * tenths_per_microliter
    }
  }

  passes_on_once(steps, at + 1)
  has_its_strength(recipe, steps, at + 1)
  prove every target: Target {
    if target.factor.part == 1 and target.factor.whole == product(recipe.rungs, at + 1) {
      on_paper.yield_of(stock_volume, steps, target)
        >= on_paper.remaining(stock_volume, steps, at + 1)
    }
  } by {
    counts_toward_yield(stock_volume, steps, target, at + 1)
  }
}

proof fn counts_toward_yield(stock_volume: Int, steps: [Step], target: Target, tube: Int) {
  require on_paper.never_runs_dry(stock_volume, steps) and 0 <= tube <= steps.size
  require on_paper.all_parts(steps, tube) * target.factor.part
    == on_paper.stock_parts(steps, tube) * target.factor.whole
  claim on_paper.yield_of(stock_volume, steps, target)
    >= on_paper.remaining(stock_volume, steps, tube)

  sum_without(range_list(0, steps.size + 1), tube, vessel => {
    is_right = on_paper.all_parts(steps, vessel) * target.factor.part
      == on_paper.stock_parts(steps, vessel) * target.factor.whole
    if is_right { on_paper.remaining(stock_volume, steps, vessel) } else { 0 }
  })
}
