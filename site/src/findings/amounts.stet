// Words for a tube whose size has to change. They only offer what the equipment can do.
import ../notation { ratio, times, title, vessel, volume }
import ../plan { Step, max_tubes }
import ../review { Review }

// Gives `advice` on scaling a tube to make `needed`, if some size of its step can. Otherwise it
// says what she can do.
pub fn if_it_scales(review: Review, tube: Size, needed: Int, advice: Str) -> Text {
  (kit, factor) = (review.request.kit, review.reading.due_factor(tube))
  if not kit.can_make(factor) { return about_factor(review, tube) }
  step = review.plan.step_for(tube)
  scaled = kit.smallest_step(step.source, factor, needed)
  if scaled is some(it) and kit.has_stock_for(it) { return advice }
  is_stock_short = scaled is not none
  reason = if needed > kit.capacity {
    "{title(tube)} would need {volume(needed)}, and it holds {volume(kit.capacity)}."
  } else if is_stock_short {
    "At this factor, {vessel(tube)} would take more stock than there is."
  } else {
    "With this equipment, no step of {ratio(factor)} makes the {volume(needed)} that "
      + "{vessel(tube)} needs."
  }

  if step_after_taking_less(review, tube) is some(smallest) {
    if smallest.transfer > step.transfer {
      return "{reason} So take less from it, and scale it up."
    }

    if not kit.has_room_for(step.transfer, factor) {
      return "{reason} So take less from it, and scale it down."
    }

    return "{reason} So take less from it."
  }

  if is_stock_short {
    return "{reason} So change the plan to need less of the stock."
  }

  // Another factor can suit the pipette better, but it can't make the tube any larger.
  or_else = if needed > kit.capacity { "" } else { "{other_factor(review, tube)}, or " }
  is_full = review.plan.steps.size == max_tubes
  "{reason} So {or_else}make more of that strength in a second tube."
    + (if is_full { " The rack is full, so you’d have to free one." } else { "" })
}

// The smallest step that would do for a tube, once as little is taken from it as can be. Returns
// none if taking less is no help.
pub fn step_after_taking_less(review: Review, tube: Size) -> Step? {
  lean = review.sizing().taking_least_from(tube)
  if lean.taken_from(tube) >= review.plan.taken_from(tube) { return none }
  lean.least_step_for(tube)
}

// What to do about a factor that no tube can be made in, at any size.
fn about_factor(review: Review, tube: Size) -> Text {
  (kit, factor) = (review.request.kit, review.reading.due_factor(tube))
  if not kit.can_reach(factor) {
    return "A factor of {times(factor)} is more than one tube can do, so split it into steps."
  }

  // Splitting a step that has too little water would only leave it less.
  has_water_to_measure =
    kit.capacity * (factor.whole - factor.part) >= kit.pipette_min * factor.whole
  remedy = if has_water_to_measure {
    other_factor(review, tube)
  } else {
    "share the dilution more evenly between the tubes"
  }

  "No tube can make exactly {notation.parts(factor)} with this equipment, so {remedy}."
}

fn other_factor(review: Review, tube: Size) -> Str {
  start = review.reading.meant(review.plan.step_for(tube).source)
  if start.is_one_in(1) { "split the step" } else { "change an earlier tube" }
}
