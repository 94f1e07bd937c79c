// Words for a step that the equipment can't carry out.
import ../notation { times, title, vessel, volume }
import ../plan { stock }
import ../review { Breach, Review }
import ./finding { Finding }
import ./habits { gifts_from }
import ./misses { if_it_fits }
import ./picture

pub fn about_breach(review: Review, breach: Breach) -> Finding {
  (kit, step, name) = (review.request.kit, review.plan.step_for(breach.tube), vessel(breach.tube))
  too_small = "is less than the pipette’s {volume(kit.pipette_min)} minimum."
  match breach.limit {
    :transfer_too_small => Finding {
      heading: "The transfer into {name} is too small",
      detail: "{volume(step.transfer)} {too_small}",
      advice: rescale(review, breach, "up the transfer and the water together"),
    }
    :water_too_small => Finding {
      heading: "The water for {name} is too little to measure",
      detail: "{volume(step.water)} {too_small}",
      advice: rescale(
        review,
        breach,
        "up both volumes",
        or_else: ", or share the dilution more evenly between the tubes",
      ),
    }
    :overflows => Finding {
      heading: "{title(breach.tube)} overflows",
      detail: "{volume(step.transfer)} + {volume(step.water)} = {volume(step.total())}, and a tube "
        + "holds {volume(kit.capacity)}.",
      advice: rescale(review, breach, "down the transfer and the water together"),
    }
    :source_runs_dry => runs_dry(review, breach)
  }
}

// Her own factor may be wrong too, so this goes by the one that the tube ought to have.
fn rescale(review: Review, breach: Breach, how: Str, or_else: Str = "") -> Text {
  (kit, factor) = (review.request.kit, review.reading.due_factor(breach.tube))
  if not kit.can_reach(factor) {
    return "A factor of {times(factor)} is more than one tube can do, so split it into steps."
  }

  if not review.reading.needs_mending(breach.tube) { return "Scale {how}{or_else}." }
  transfer = review.plan.step_for(breach.tube).transfer
  mended = "With the right water, for a factor of {times(factor)}, it will"
  match breach.limit {
    :overflows if transfer * factor.whole <= kit.capacity * factor.part => "{mended} fit."
    :water_too_small if transfer * (factor.whole - factor.part) >= kit.pipette_min * factor.part =>
      "{mended} be enough to measure."
    else => "Scale {how}, at a factor of {times(factor)}{or_else}."
  }
}

fn runs_dry(review: Review, breach: Breach) -> Finding {
  step = review.plan.step_for(breach.tube)
  (source, held) = (vessel(step.source), review.bench.vessels[step.source])
  asks = "{title(breach.tube)} asks for {volume(step.transfer)}, but {source}"
  advice = more_from(review, step.source)
  if not review.forgot_earlier_draw(breach) {
    detail = "{asks} has only {volume(held.left)}, so the run stopped there."
    return Finding { heading: "There isn’t enough in {source}", detail, advice }
  }

  detail = "{asks} has already given {gifts_from(review, step.source)}. That leaves "
    + "{volume(held.left)} of its {volume(held.filled)}, so the run stopped there."
  Finding {
    heading: "Liquid forgotten after a transfer from {source}",
    detail,
    advice,
    picture: picture.of_leftover(step.transfer, held.filled, held.left),
  }
}

// What to do about a source that ran dry.
fn more_from(review: Review, source: Size) -> Text {
  if source == stock {
    if review.bench.tubes_made() == 0 { return "That’s all the stock there is, so take less." }
    return "That’s all the stock there is. Take less, or draw on a tube that you’ve already made."
  }

  duty = review.duty_of(source)
  keeping = if duty.keep > 0 { ", so that it keeps {volume(duty.keep)}" } else { "" }
  advice = "Make at least {volume(duty.total())} in {vessel(source)}{keeping}, or take less."
  if_it_fits(review, source, duty.total(), advice)
}
