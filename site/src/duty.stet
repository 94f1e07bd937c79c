// How much a tube has to be made with, and how small that lets it be.
import ./factor { Factor }
import ./plan { Plan, Step, stock }
import ./reading { Reading }
import ./request { Kit, Request }

pub data Duty { keep: Int, pass_on: Int }

pub fn Duty.total(self) -> Int { @keep + @pass_on }

// A tube keeps what the others don't, of the strength that it's meant for. It passes on all that
// the plan takes from it, even where the run stopped before that.
pub fn of(reading: Reading, plan: Plan, request: Request, tube: Size) -> Duty {
  pass_on = plan.taken_from(tube)

  // A share of another tube only moves liquid, so making more of it would keep no more.
  if reading.due_factor(tube).is_one_in(1) { return Duty { keep: 0, pass_on } }
  target = request.targets.first_where(it => reading.meant(tube).matches(it.factor))
    else return Duty { keep: 0, pass_on }
  others = plan.tubes().filter(it => it != tube and reading.meant(it).matches(target.factor))
  elsewhere = others.sum(it => max(plan.step_for(it).total() - plan.taken_from(it), 0))
  Duty { keep: max(target.amount - elsewhere, 0), pass_on }
}

// The kit's smallest step, unless it would take more than the whole vial.
pub fn smallest_step(kit: Kit, source: Size, factor: Factor, needed: Int) -> Step? {
  step = try kit.smallest_step(source, factor, needed)
  if source == stock and step.transfer > kit.stock_volume { none } else { step }
}

// The smallest step that does a tube's duty, at the factor that it ought to have.
pub fn least_step(reading: Reading, plan: Plan, request: Request, tube: Size) -> Step? {
  needed = of(reading, plan, request, tube).total()
  smallest_step(request.kit, plan.step_for(tube).source, reading.due_factor(tube), needed)
}

// The plan with each tube that depends on a vessel made as small as its own duty allows. Taking any
// less than that would only move the shortage down the chain.
pub fn taking_least(reading: Reading, plan: Plan, request: Request, vessel: Size) -> Plan {
  var lean = plan
  for tube in plan.tubes().reversed() {
    if vessel == stock or plan.chain_to(plan.step_for(tube).source).has(vessel) {
      lean.steps[tube - 1] = least_step(reading, lean, request, tube) else continue
    }
  }

  lean
}
