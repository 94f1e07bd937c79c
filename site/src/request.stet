// What the lab asks for, and what it gives the technician to work with.
import ./factor { Factor }
import ./plan { Step, Volume }

pub data Kit { stock_volume: Volume, pipette_min: Volume, capacity: Volume }

pub const max_factor = 100_000

// This is enough for the ratio of any two strengths of five significant digits.
const max_stock_parts = 99_999

pub type TargetFactor = Factor
  where it.part <= max_stock_parts and it.part < it.whole <= it.part * max_factor

// `amount` of dye, diluted by `factor`, has to be there when the plan is finished.
pub data Target { factor: TargetFactor, amount: Volume } where amount > 0

pub data Request { kit: Kit, targets: List<Target> }

// A volume of 0 isn't pipetted at all, so the minimum doesn't apply to it.
pub fn Kit.can_pipette(self, volume: Volume) -> Bool { volume == 0 or volume >= @pipette_min }

pub fn Kit.allows(self, step: Step) -> Bool {
  @can_pipette(step.transfer) and @can_pipette(step.water) and step.total() <= @capacity
}

// Whether one tube has room to dilute the smallest transfer by this much.
pub fn Kit.can_reach(self, factor: Factor) -> Bool {
  factor.whole * @pipette_min <= factor.part * @capacity
}
