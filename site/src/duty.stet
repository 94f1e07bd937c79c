// How much a tube has to be made with, if the rest of the plan stays as it's written.
import ./plan { Plan }
import ./reading { Reading }
import ./request { Request }

pub data Duty { keep: Int, pass_on: Int }

pub fn Duty.total(self) -> Int { @keep + @pass_on }

// A tube keeps what the others don't, of the strength that it's meant for. It passes on all that
// the plan takes from it, even where the run stopped before that.
pub fn of(reading: Reading, plan: Plan, request: Request, tube: Size) -> Duty {
  pass_on = plan.taken_from(tube)

  // A share of another tube only moves liquid, so making more of it would keep no more.
  if plan.step_for(tube).water == 0 { return Duty { keep: 0, pass_on } }
  target = request.targets.first_where(it => reading.meant(tube).matches(it.factor))
    else return Duty { keep: 0, pass_on }
  others = plan.tubes().filter(it => it != tube and reading.meant(it).matches(target.factor))
  elsewhere = others.sum(it => max(plan.step_for(it).total() - plan.taken_from(it), 0))
  Duty { keep: max(target.amount - elsewhere, 0), pass_on }
}
