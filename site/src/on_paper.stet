// What it means for a plan to work, in terms of nothing but its written volumes. None of this
// runs: it's the standard that the bench and the judge are proved against.
import ./plan { Step }
import ./request { Request, Target }

// A vessel holds `stock_parts` of stock in every `all_parts` of liquid.
pub spec fn stock_parts(steps: [Step], vessel: Int) -> Int {
  decreases vessel

  step = steps.get(vessel - 1) else return 1
  if step.source >= vessel { return 1 }
  stock_parts(steps, step.source) * step.transfer
}

pub spec fn all_parts(steps: [Step], vessel: Int) -> Int {
  decreases vessel

  step = steps.get(vessel - 1) else return 1
  if step.source >= vessel { return 1 }
  all_parts(steps, step.source) * (step.transfer + step.water)
}

pub spec fn put_in(stock_volume: Int, steps: [Step], vessel: Int) -> Int {
  if vessel == 0 { stock_volume } else { steps[vessel - 1].transfer + steps[vessel - 1].water }
}

pub spec fn taken_out(steps: [Step], vessel: Int) -> Int {
  steps.sum(step => if step.source == vessel { step.transfer } else { 0 })
}

pub spec fn remaining(stock_volume: Int, steps: [Step], vessel: Int) -> Int {
  put_in(stock_volume, steps, vessel) - taken_out(steps, vessel)
}

pub spec fn never_runs_dry(stock_volume: Int, steps: [Step]) -> Bool {
  every vessel in 0..=steps.size { remaining(stock_volume, steps, vessel) >= 0 }
}

// How much liquid of exactly the target's strength is left at the end, in all the vessels.
pub spec fn yield_of(stock_volume: Int, steps: [Step], target: Target) -> Int {
  range_list(0, steps.size + 1).sum(vessel => {
    is_right = all_parts(steps, vessel) * target.factor.part
      == stock_parts(steps, vessel) * target.factor.whole
    if is_right { remaining(stock_volume, steps, vessel) } else { 0 }
  })
}

pub spec fn works(request: Request, steps: [Step]) -> Bool {
  kit = request.kit
  fits_the_kit = every step in steps {
    step.transfer >= kit.pipette_min
      and (step.water == 0 or step.water >= kit.pipette_min)
      and step.transfer + step.water <= kit.capacity
  }

  meets_the_targets = every target in request.targets {
    yield_of(kit.stock_volume, steps, target) >= target.amount
  }

  fits_the_kit and never_runs_dry(kit.stock_volume, steps) and meets_the_targets
}
