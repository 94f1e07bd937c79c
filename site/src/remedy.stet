// Decides what one tube can do, and so which advice is given when. findings/advice.stet has the
// words. Nothing is offered that the equipment can't do.
import ./factor { Factor }
import ./plan { Step, stock }
import ./request { Kit }
import ./review { Review }

// Why no setting of the pipette gives a step.
pub type Obstacle =
  // Even the smallest transfer would overflow the tube.
  | out_of_reach
  // Even a full tube would have less water than the pipette can measure.
  | too_little_water
  // No size that would do is a whole number of tenths in both its volumes.
  | inexact

// Returns none if some size of step makes the factor.
pub fn obstacle_to(kit: Kit, factor: Factor) -> Obstacle? {
  if kit.can_make(factor) { return none }
  if not kit.can_reach(factor) { return :out_of_reach }
  if kit.can_measure_water_in_a_full_tube(factor) { :inexact } else { :too_little_water }
}

// What she's being advised on. A factor that's still to make is told either exactly or rounded.
pub type Topic = exact_factor | rounded_factor | size

// The ways round an obstacle. The first two differ only in their words.
pub type Change = split_into_steps | split | earlier_tube | earlier_tube_or_split | share_evenly

// A step from full strength has no earlier tube to change. Splitting one that has too little water
// would only leave it less.
pub table change_for(obstacle: Obstacle, topic: Topic, is_from_full_strength: Bool) -> Change {
  :out_of_reach     | :exact_factor or :size | _     => :split_into_steps
  :too_little_water | :size                  | _     => :share_evenly
  _                 | _                      | true  => :split
  _                 | :size                  | false => :earlier_tube
  _                 | _                      | false => :earlier_tube_or_split
}

// Why a step that the equipment can make can't be scaled to all that's needed.
pub type Shortfall = over_capacity | too_little_stock | no_exact_size

// What a tube still needs, once as little is taken from it as can be.
pub type Rescaling = up | down | no_need

pub type WayOut = take_less(Rescaling) | need_less_stock | second_tube | second_tube_or(Change)

// What to do about a tube that has to be another size.
pub type Resizing =
  | scale
  // No size at all has the factor that it ought to have.
  | change_factor(Obstacle, Change)
  | cannot_scale(Shortfall, WayOut)

// Her own factor may be wrong too, so this goes by the one that the tube ought to have.
pub fn resizing(review: Review, tube: Size, needed: Int) -> Resizing {
  (kit, factor) = (review.request.kit, review.reading.due_factor(tube))
  if obstacle_to(kit, factor) is some(obstacle) {
    return :change_factor(obstacle, change_of_factor(review, tube, obstacle))
  }

  source = review.plan.step_for(tube).source
  shortfall = shortfall_of(kit, source, factor, needed) else return :scale
  :cannot_scale(shortfall, way_out(review, tube, shortfall))
}

fn shortfall_of(kit: Kit, source: Size, factor: Factor, needed: Int) -> Shortfall? {
  if needed > kit.capacity { return :over_capacity }
  scaled = kit.smallest_step(source, factor, needed) else return :no_exact_size
  if kit.has_stock_for(scaled) { none } else { :too_little_stock }
}

// Taking less comes first, wherever it helps. Another factor can suit the pipette better, but it
// can't make the tube any larger.
fn way_out(review: Review, tube: Size, shortfall: Shortfall) -> WayOut {
  if step_after_taking_less(review, tube) is some(least) {
    return :take_less(rescaling(review, tube, least))
  }

  match shortfall {
    :too_little_stock => :need_less_stock
    :over_capacity => :second_tube
    :no_exact_size => :second_tube_or(change_of_factor(review, tube, :inexact))
  }
}

fn change_of_factor(review: Review, tube: Size, obstacle: Obstacle) -> Change {
  start = review.reading.meant(review.plan.step_for(tube).source)
  change_for(obstacle, :size, start.is_one_in(1))
}

fn rescaling(review: Review, tube: Size, least: Step) -> Rescaling {
  transfer = review.plan.step_for(tube).transfer
  if least.transfer > transfer { return :up }
  fits = review.request.kit.has_room_for(transfer, review.reading.due_factor(tube))
  if fits { :no_need } else { :down }
}

// The smallest step that would do for a tube, once as little is taken from it as can be. Returns
// none if taking less is no help.
fn step_after_taking_less(review: Review, tube: Size) -> Step? {
  lean = review.sizing().taking_least_from(tube)
  if lean.taken_from(tube) >= review.plan.taken_from(tube) { return none }
  lean.least_step_for(tube)
}

// Whether a vessel that ran dry would have enough as it is, if she took less from it.
pub fn would_taking_less_do(review: Review, vessel: Size) -> Bool {
  if vessel == stock {
    lean = review.sizing().taking_least_from(stock)
    return lean.taken_from(stock) <= review.request.kit.stock_volume
  }

  step_after_taking_less(review, vessel) is some(least)
    and least.transfer <= review.plan.step_for(vessel).transfer
}

// Whether a tube would fit with the same transfer, once its wrong factor is mended.
pub fn would_right_water_fit(review: Review, tube: Size) -> Bool {
  mended_factor(review, tube) is some(factor)
    and review.request.kit.has_room_for(review.plan.step_for(tube).transfer, factor)
}

// Whether its water would then be enough to measure.
pub fn would_right_water_measure(review: Review, tube: Size) -> Bool {
  mended_factor(review, tube) is some(factor)
    and review.request.kit.can_measure_water_for(review.plan.step_for(tube).transfer, factor)
}

// Returns none if the tube's own factor is right, or if the right one can't be made.
fn mended_factor(review: Review, tube: Size) -> Factor? {
  if not review.reading.needs_mending(tube) { return none }
  factor = review.reading.due_factor(tube)
  if review.request.kit.can_make(factor) { factor } else { none }
}
