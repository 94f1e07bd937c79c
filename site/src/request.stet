// What the lab asks for, and what it gives the technician to work with.
import json { Json }
import ./factor { Factor }
import ./plan { Step, Volume, stock }

pub data Kit { stock_volume: Volume, pipette_min: Volume, capacity: Volume }
Kit is Json

pub const max_factor = 100_000

// This is enough for the ratio of any two strengths of five significant digits.
const max_stock_parts = 99_999

pub type TargetFactor = Factor
  where it.part <= max_stock_parts and it.part < it.whole <= it.part * max_factor

// `amount` of dye, diluted by `factor`, has to be there when the plan is finished.
pub data Target { factor: TargetFactor, amount: Volume } where amount > 0
Target is Json

pub data Request { kit: Kit, targets: List<Target> }
Request is Json

// A volume of 0 isn't pipetted at all, so the minimum doesn't apply to it.
pub fn Kit.can_pipette(self, volume: Volume) -> Bool { volume == 0 or volume >= @pipette_min }

pub fn Kit.allows(self, step: Step) -> Bool {
  @can_pipette(step.transfer) and @can_pipette(step.water) and step.total() <= @capacity
}

// Whether the vial holds all that this one step would take from it.
pub fn Kit.has_stock_for(self, step: Step) -> Bool {
  step.source != stock or step.transfer <= @stock_volume
}

// Whether one tube has room to dilute a transfer by this much.
pub fn Kit.has_room_for(self, transfer: Volume, factor: Factor) -> Bool {
  factor.whole * transfer <= factor.part * @capacity
}

pub fn Kit.can_reach(self, factor: Factor) -> Bool { @has_room_for(@pipette_min, factor) }

// Whether diluting a transfer by this much takes water enough for the pipette.
pub fn Kit.can_measure_water_for(self, transfer: Volume, factor: Factor) -> Bool {
  @can_measure_water(factor, factor.part, transfer)
}

// Whether the largest step of this factor does.
pub fn Kit.can_measure_water_in_a_full_tube(self, factor: Factor) -> Bool {
  @can_measure_water(factor, factor.whole, @capacity)
}

// If `parts` of a factor's parts come to `volume`, its water is volume × water_parts ÷ parts.
fn Kit.can_measure_water(self, factor: Factor, parts: i128, volume: Volume) -> Bool {
  water_parts = factor.whole - factor.part
  volume * water_parts >= @pipette_min * parts
}

// The smallest step that dilutes by exactly `factor` and makes at least `needed`, if the equipment
// allows any. Each part of the factor, in lowest terms, has to be a whole number of tenths.
pub fn Kit.smallest_step(self, source: Size, factor: Factor, needed: Int) -> Step? {
  Factor { whole, part } = factor.in_lowest_terms()
  if whole > @capacity or part > whole { return none }
  (dye, water) = (Int(part), Int(whole - part))
  scarcer = if water == 0 { dye } else { min(dye, water) }
  each_part = max(max(@pipette_min, 1).ceil_div(scarcer), needed.ceil_div(dye + water))
  if each_part * (dye + water) > @capacity { return none }
  Step { source, transfer: each_part * dye, water: each_part * water }
}

pub fn Kit.can_make(self, factor: Factor) -> Bool { @smallest_step(stock, factor, 0) is not none }
