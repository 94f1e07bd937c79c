// Words for what to do about a tube's factor or its size. remedy.stet decides which apply.
import ../factor { Factor }
import ../notation { parts, ratio, times, title, vessel, volume }
import ../plan { max_tubes }
import ../remedy { Change, Obstacle, Shortfall, Topic, WayOut }
import ../request { Kit }
import ../review { Review }

// Says how much further there is to go from a strength, and whether one tube can do it.
pub fn on_factor(kit: Kit, start: Factor, aim: Factor) -> Text {
  needed = aim.over(start)
  sum = if start.is_one_in(1) {
    "From full strength, the factor to make is {times(needed)}."
  } else {
    "From {ratio(start)}, the factor still to make is {times(aim)} ÷ "
      + "{times(start)} {notation.equals(needed)}."
  }

  if [start, aim, needed].any(notation.is_rounded) {
    return "{sum} {on_rounded_factor(kit, start, needed)}"
  }

  warning = why_not_in_one_tube(kit, start, needed, :exact_factor) else return sum
  "{sum} {warning}"
}

// A rounded factor can't be followed. This gives the parts of a step from `start`, unless no tube
// can be made in them.
pub fn on_rounded_factor(kit: Kit, start: Factor, step: Factor) -> Text {
  why_not_in_one_tube(kit, start, step, :rounded_factor) else "To be exact, take {parts(step)}."
}

// Returns none if one tube can make the step.
fn why_not_in_one_tube(kit: Kit, start: Factor, step: Factor, topic: Topic) -> Text? {
  obstacle = try remedy.obstacle_to(kit, step)
  change = words_for(remedy.change_for(obstacle, topic, start.is_one_in(1)))
  match obstacle {
    :out_of_reach => "That’s more than one tube can do, so {change}."
    :too_little_water | :inexact =>
      "No tube can make exactly that with this equipment, so {change}."
  }
}

// Says how a tube can come to make `needed`. `scaling` is what to say if its step can be scaled.
pub fn on_size(review: Review, tube: Size, needed: Int, scaling: Str) -> Text {
  match remedy.resizing(review, tube, needed) {
    :scale => scaling
    :change_factor(obstacle, change) =>
      why_not_at_any_size(review.reading.due_factor(tube), obstacle, change)
    :cannot_scale(shortfall, way_out) =>
      "{why_not_scaled(review, tube, needed, shortfall)} {what_instead(review, way_out)}"
  }
}

fn why_not_at_any_size(factor: Factor, obstacle: Obstacle, change: Change) -> Text {
  match obstacle {
    :out_of_reach =>
      "A factor of {times(factor)} is more than one tube can do, so {words_for(change)}."
    :too_little_water | :inexact =>
      "No tube can make exactly {parts(factor)} with this equipment, so {words_for(change)}."
  }
}

fn why_not_scaled(review: Review, tube: Size, needed: Int, shortfall: Shortfall) -> Text {
  match shortfall {
    :over_capacity => "{title(tube)} would need {volume(needed)}, and it holds "
      + "{volume(review.request.kit.capacity)}."
    :too_little_stock => "At this factor, {vessel(tube)} would take more stock than there is."
    :no_exact_size => "With this equipment, no step of {ratio(review.reading.due_factor(tube))} "
      + "makes the {volume(needed)} that {vessel(tube)} needs."
  }
}

fn what_instead(review: Review, way_out: WayOut) -> Text {
  is_full = review.plan.steps.size == max_tubes
  no_room = if is_full { " The rack is full, so you’d have to free one." } else { "" }
  match way_out {
    :take_less(:up) => "So take less from it, and scale it up."
    :take_less(:down) => "So take less from it, and scale it down."
    :take_less(:no_need) => "So take less from it."
    :need_less_stock => "So change the plan to need less of the stock."
    :second_tube => "So make more of that strength in a second tube.{no_room}"
    :second_tube_or(change) =>
      "So {words_for(change)}, or make more of that strength in a second tube.{no_room}"
  }
}

table words_for(change: Change) -> Str {
  :split_into_steps      => "split it into steps"
  :split                 => "split the step"
  :earlier_tube          => "change an earlier tube"
  :earlier_tube_or_split => "change an earlier tube or split the step"
  :share_evenly          => "share the dilution more evenly between the tubes"
}
