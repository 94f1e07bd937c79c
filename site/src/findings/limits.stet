// Words for a step that the equipment can't carry out.
import ../notation { times, title, vessel, volume }
import ../plan { stock }
import ../review { Breach, Review }
import ./amounts { if_it_scales, step_after_taking_less }
import ./finding { Finding }
import ./habits { gifts_from }
import ./picture

pub fn about_breach(review: Review, breach: Breach) -> Finding {
  (kit, step, name) = (review.request.kit, review.plan.step_for(breach.tube), vessel(breach.tube))
  too_small = "is less than the pipette’s {volume(kit.pipette_min)} minimum."
  match breach.limit {
    :transfer_too_small => Finding {
      heading: "The transfer into {name} is too small",
      detail: "{volume(step.transfer)} {too_small}",
      advice: rescale(review, breach, "up the transfer and the water together"),
    }
    :water_too_small => Finding {
      heading: "The water for {name} is too little to measure",
      detail: "{volume(step.water)} {too_small}",
      advice: rescale(
        review,
        breach,
        "up both volumes",
        or_else: ", or share the dilution more evenly between the tubes",
      ),
    }
    :overflows => Finding {
      heading: "{title(breach.tube)} overflows",
      detail: "{volume(step.transfer)} + {volume(step.water)} = {volume(step.total())}, and a tube "
        + "holds {volume(kit.capacity)}.",
      advice: rescale(review, breach, "down the transfer and the water together"),
    }
    :source_runs_dry => runs_dry(review, breach)
  }
}

// Her own factor may be wrong too, so this goes by the one that the tube ought to have.
fn rescale(review: Review, breach: Breach, how: Str, or_else: Str = "") -> Text {
  (kit, tube) = (review.request.kit, breach.tube)
  (factor, is_wrong) = (review.reading.due_factor(tube), review.reading.needs_mending(tube))
  if is_wrong and kit.can_make(factor) {
    transfer = review.plan.step_for(tube).transfer
    mended = "With the right water, for a factor of {times(factor)}, it will"
    if breach.limit == :overflows and kit.has_room_for(transfer, factor) { return "{mended} fit." }
    is_measurable = transfer * (factor.whole - factor.part) >= kit.pipette_min * factor.part
    if breach.limit == :water_too_small and is_measurable {
      return "{mended} be enough to measure."
    }
  }

  at_factor = if is_wrong { ", at a factor of {times(factor)}" } else { "" }
  if_it_scales(review, tube, review.duty_of(tube).total(), "Scale {how}{at_factor}{or_else}.")
}

fn runs_dry(review: Review, breach: Breach) -> Finding {
  step = review.plan.step_for(breach.tube)
  (source, held) = (vessel(step.source), review.bench.vessels[step.source])
  asks = "{title(breach.tube)} asks for {volume(step.transfer)}, but {source}"
  advice = more_from(review, step.source)
  if not review.forgot_earlier_draw(breach) {
    detail = "{asks} has only {volume(held.left)}, so the run stopped there."
    return Finding { heading: "There isn’t enough in {source}", detail, advice }
  }

  detail = "{asks} has already given {gifts_from(review, step.source)}. That leaves "
    + "{volume(held.left)} of its {volume(held.filled)}, so the run stopped there."
  Finding {
    heading: "Liquid forgotten after a transfer from {source}",
    detail,
    advice,
    picture: picture.of_leftover(step.transfer, held.filled, held.left),
  }
}

// What to do about a source that ran dry.
fn more_from(review: Review, source: Size) -> Text {
  if source == stock { return about_stock(review) }
  owed = review.duty_of(source)
  keeping = if owed.keep > 0 { ", so that it keeps {volume(owed.keep)}" } else { "" }
  would_do = step_after_taking_less(review, source) is some(smallest)
    and smallest.transfer <= review.plan.step_for(source).transfer
  or_less = if would_do { ", or take less" } else { "" }
  advice = "Make at least {volume(owed.total())} in {vessel(source)}{keeping}{or_less}."
  if_it_scales(review, source, owed.total(), advice)
}

fn about_stock(review: Review) -> Text {
  lean = review.sizing().taking_least_from(stock)
  can_take_less = lean.taken_from(stock) <= review.request.kit.stock_volume
  all = "That’s all the stock there is"
  if review.bench.tubes_made() == 0 {
    return "{all}, so {if can_take_less { "take less" } else { "change the plan to need less of it" }}."
  }

  remedy = if can_take_less { "Take less" } else { "Change an earlier tube" }
  "{all}. {remedy}, or draw on a tube that you’ve already made."
}
