// A plan says how each tube is made. Vessels are numbered: the stock is 0, and the tubes follow.
import json { Json }
import ./factor { Factor, undiluted }

pub const stock = 0
pub const max_tubes = 5

// Volumes are whole tenths of a microliter, the finest setting of the pipette, so they add exactly.
pub const tenths_per_microliter = 10
pub const max_volume = 99_999
pub type Volume = Int where 0 <= it <= max_volume

pub fn microliters(count: Int) -> Volume { count * tenths_per_microliter }

// One tube is made by a transfer from the stock or an earlier tube, and some water.
pub data Step { source: Size, transfer: Volume, water: Volume } where transfer > 0
Step is Json

pub fn Step.total(self) -> Int { @transfer + @water }

pub fn Step.factor(self) -> Factor { Factor { whole: @total(), part: @transfer } }

// The step at index i makes vessel i + 1, so it can draw on any vessel up to i.
pub data Plan { steps: List<Step> }
  where steps.size <= max_tubes and (every i in 0..steps.size { steps[i].source <= i })

Plan is Json

// The plan as far as its first `count` tubes.
pub fn Plan.first(self, count: Size) -> Plan { Plan { steps: @steps[..min(count, @steps.size)] } }

pub fn Plan.tubes(self) -> List<Size> { List.filled_by(@steps.size, i => i + 1) }

pub fn Plan.step_for(self, tube: Size) -> Step { @steps[tube - 1] }

// Gives a tube other volumes, and leaves its source as it is.
pub fn Plan.resize(edit self, tube: Size, transfer: Volume, water: Volume) {
  @steps[tube - 1] = Step { source: @steps[tube - 1].source, transfer, water }
}

// All that the plan's transfers ask of a vessel.
pub fn Plan.taken_from(self, vessel: Size) -> Int {
  @steps.filter(step => step.source == vessel).sum(step => Int(step.transfer))
}

// The tubes that the dye passes through to reach a vessel, in order and including that one.
pub fn Plan.chain_to(self, vessel: Size) -> List<Size> {
  if vessel == stock { return [] }
  @chain_to(@step_for(vessel).source) + [vessel]
}

// The strength that the written volumes give, whether or not there's enough liquid to get there.
pub fn Plan.factor_of(self, vessel: Size) -> Factor {
  if vessel == stock { return undiluted }
  step = @step_for(vessel)
  @factor_of(step.source).times(step.factor())
}

// The tubes whose written volumes give a strength.
pub fn Plan.tubes_at(self, strength: Factor) -> List<Size> {
  @tubes().filter(tube => @factor_of(tube).matches(strength))
}
