// How much a tube has to be made with, and how small that lets it be.
import ./plan { Plan, Step, stock }
import ./reading { Reading }
import ./request { Request }

pub data Duty { keep: Int, pass_on: Int }

pub fn Duty.total(self) -> Int { @keep + @pass_on }

// Her tubes, at the sizes that she wrote or at others. The reading says what each tube is for and
// what factor it ought to have, and resizing changes neither. Every volume comes from `sized`.
pub type Sizing {
  reading: read Reading,
  request: read Request,
  // This starts as the reading's plan. It keeps that plan's tubes and their sources.
  sized: Plan,
}

pub fn as_written(reading: Reading, request: Request) -> Sizing {
  Sizing { reading, request, sized: reading.plan }
}

pub fn Sizing.taken_from(self, vessel: Size) -> Int { @sized.taken_from(vessel) }

// A tube keeps what the others don't, of the strength that it's meant for. It passes on all that
// the plan takes from it, even where the run stopped before that.
pub fn Sizing.duty_of(self, tube: Size) -> Duty {
  pass_on = @taken_from(tube)

  // A share of another tube only moves liquid, so making more of it would keep no more.
  if @reading.due_factor(tube).is_one_in(1) { return Duty { keep: 0, pass_on } }
  target = @request.targets.first_where(it => @reading.meant(tube).matches(it.factor))
    else return Duty { keep: 0, pass_on }
  others = @sized.tubes().filter(it => it != tube and @reading.meant(it).matches(target.factor))
  elsewhere = others.sum(it => max(@sized.step_for(it).total() - @taken_from(it), 0))
  Duty { keep: max(target.amount - elsewhere, 0), pass_on }
}

// The smallest step that does a tube's duty, at the factor that it ought to have. Returns none if
// the equipment allows no such step, or the vial hasn't enough for it.
pub fn Sizing.least_step_for(self, tube: Size) -> Step? {
  (source, needed) = (@sized.step_for(tube).source, @duty_of(tube).total())
  step = try @request.kit.smallest_step(source, @reading.due_factor(tube), needed)
  if @request.kit.has_stock_for(step) { step } else { none }
}

// Makes each tube that depends on a vessel as small as its own duty allows. Taking any less than
// that would only move the shortage down the chain. A tube that no size would suit stays as it is.
pub fn Sizing.taking_least_from(take self, vessel: Size) -> Sizing {
  for tube in @sized.tubes().reversed() {
    if vessel == stock or @sized.chain_to(@sized.step_for(tube).source).has(vessel) {
      least = @least_step_for(tube) else continue
      @sized.resize(tube, least.transfer, least.water)
    }
  }

  self
}
