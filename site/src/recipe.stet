// A recipe is the outline of a ladder. Its volumes are worked out first, and the request is then
// written to fit them. Volumes here are in whole microliters.
import ./factor { one_in }
import ./on_paper
import ./plan { Plan, Step, max_tubes, max_volume, microliters, tenths_per_microliter }
import ./request { Kit, Request, Target, max_factor }

part proofs/recipe

pub const largest_tube: Int = max_volume / tenths_per_microliter

// One tube dilutes the one before by `factor`, and has to end with `keep` in it.
pub data Rung { factor: Int, keep: Int } where 2 <= factor <= 100 and 0 <= keep <= largest_tube

pub data Recipe { pipette_min: Int, capacity: Int, rungs: List<Rung> }
  where 1 <= pipette_min <= capacity <= largest_tube
    and 1 <= rungs.size <= max_tubes
    and rungs[rungs.size - 1].keep > 0

const vial_sizes = [10, 20, 30, 50, 80, 100, 150, 200, 300, 500, 1000]

// The most that a single tube can dilute by.
pub fn Recipe.reach(self) -> Int { @capacity / @pipette_min }

spec fn product(rungs: [Rung], count: Int) -> Int {
  decreases count

  if count <= 0 or count > rungs.size {
    1
  } else {
    product(rungs, count - 1) * rungs[count - 1].factor
  }
}

// The overall factor after the first `count` rungs.
pub fn Recipe.factor_after(self, count: Size) -> Int {
  require count <= @rungs.size
  claim result == product(@rungs, count)
  claim never panics

  var factor = 1
  for done, rung in @rungs[..count] {
    invariant factor == product(@rungs, done)

    factor *= rung.factor
  }

  factor
}

// Whether a step makes its rung from the tube before, with enough to keep and to pass on.
spec fn Recipe.is_made_by(self, at: Int, step: Step, passed_on: Int) -> Bool {
  rung = @rungs.get(at) else return false
  step.source == at
    and step.transfer >= @pipette_min * tenths_per_microliter
    and step.transfer + step.water == step.transfer * rung.factor
    and rung.keep * tenths_per_microliter + passed_on
      <= step.transfer + step.water
      <= @capacity * tenths_per_microliter
}

// Whether the steps make the rungs from `from` on.
pub spec fn Recipe.is_followed_by(self, steps: [Step], from: Int) -> Bool {
  from + steps.size == @rungs.size
    and (every i, step in steps {
      @is_made_by(from + i, step, steps.get(i + 1)?.transfer else 0)
    })
}

// The smallest transfer that gives a rung enough to keep and to pass on.
spec fn Recipe.least_transfer(self, at: Int) -> Int {
  decreases @rungs.size - at

  rung = @rungs.get(at) else return 0
  max((rung.keep + @least_transfer(at + 1) + rung.factor - 1) / rung.factor, @pipette_min)
}

// Whether no rung from `from` on overflows its tube.
pub spec fn Recipe.fits(self, from: Int) -> Bool {
  decreases @rungs.size - from

  rung = @rungs.get(from) else return true
  @least_transfer(from) * rung.factor <= @capacity and @fits(from + 1)
}

// Works from the last tube back to the first, since each has to supply the next. Returns none if a
// tube would overflow.
pub fn Recipe.working_plan(self) -> Plan? {
  claim (result is not none) == @fits(0)
  claim if result is some(plan) { @is_followed_by(plan.steps, 0) }
  claim never panics

  var steps = List<Step>(), passed_on = 0
  for source, rung in reverse @rungs {
    invariant @is_followed_by(steps, source)
    invariant @fits(source) and passed_on == @least_transfer(source)
    invariant passed_on * tenths_per_microliter == (steps.first()?.transfer else 0)

    transfer = max((rung.keep + passed_on).ceil_div(rung.factor), @pipette_min)
    if transfer * rung.factor > @capacity { return none }
    water = transfer * (rung.factor - 1)
    steps.insert(0, Step { source, transfer: microliters(transfer), water: microliters(water) })
    passed_on = transfer
  }

  some(Plan { steps })
}

// The vial holds at least half as much again as the plan takes, to leave room for other plans.
pub fn Recipe.request_for(self, plan: Plan) -> Request {
  proved require @factor_after(@rungs.size) <= max_factor and @is_followed_by(plan.steps, 0)
  claim on_paper.works(result, plan.steps) and not result.targets.is_empty()
  claim result.kit.pipette_min == @pipette_min * tenths_per_microliter
  claim never panics

  taken = plan.step_for(1).transfer
  vial = vial_sizes.first_where(size => 2 * microliters(size) >= 3 * taken) else @capacity
  kit = Kit {
    stock_volume: microliters(vial),
    pipette_min: microliters(@pipette_min),
    capacity: microliters(@capacity),
  }

  proof never_runs_dry(self, plan.steps, kit.stock_volume)
  var targets = List<Target>()
  for i, rung in @rungs {
    invariant i < @rungs.size or not targets.is_empty()

    proof keeps_its_amount(self, plan.steps, kit.stock_volume, i)
    if rung.keep == 0 { continue }
    targets.push(Target { factor: one_in(@factor_after(i + 1)), amount: microliters(rung.keep) })
  }

  Request { kit, targets }
}
