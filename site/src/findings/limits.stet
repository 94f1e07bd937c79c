// Words for a step that the equipment can't carry out.
import ../notation { times, title, vessel, volume }
import ../plan { stock }
import ../remedy
import ../review { Breach, Review }
import ./advice
import ./finding { Finding }
import ./habits { gifts_from }
import ./picture

pub fn about_breach(review: Review, breach: Breach) -> Finding {
  (kit, tube, step) = (review.request.kit, breach.tube, review.plan.step_for(breach.tube))
  too_small = "is less than the pipette’s {volume(kit.pipette_min)} minimum."
  match breach.limit {
    :transfer_too_small => Finding {
      heading: "The transfer into {vessel(tube)} is too small",
      detail: "{volume(step.transfer)} {too_small}",
      advice: on_small_transfer(review, tube),
    }
    :water_too_small => Finding {
      heading: "The water for {vessel(tube)} is too little to measure",
      detail: "{volume(step.water)} {too_small}",
      advice: on_little_water(review, tube),
    }
    :overflows => Finding {
      heading: "{title(tube)} overflows",
      detail: "{volume(step.transfer)} + {volume(step.water)} = {volume(step.total())}, and a tube "
        + "holds {volume(kit.capacity)}.",
      advice: on_overflow(review, tube),
    }
    :source_runs_dry => runs_dry(review, breach)
  }
}

fn on_small_transfer(review: Review, tube: Size) -> Text {
  scaling = "Scale up the transfer and the water together{at_due_factor(review, tube)}."
  advice.on_size(review, tube, review.duty_of(tube).total(), scaling)
}

fn on_little_water(review: Review, tube: Size) -> Text {
  if remedy.would_right_water_measure(review, tube) {
    factor = times(review.reading.due_factor(tube))
    return "With the right water, for a factor of {factor}, it will be enough to measure."
  }

  scaling = "Scale up both volumes{at_due_factor(review, tube)}, or share the dilution more evenly "
    + "between the tubes."
  advice.on_size(review, tube, review.duty_of(tube).total(), scaling)
}

fn on_overflow(review: Review, tube: Size) -> Text {
  if remedy.would_right_water_fit(review, tube) {
    factor = times(review.reading.due_factor(tube))
    return "With the right water, for a factor of {factor}, it will fit."
  }

  scaling = "Scale down the transfer and the water together{at_due_factor(review, tube)}."
  advice.on_size(review, tube, review.duty_of(tube).total(), scaling)
}

// Gives ", at a factor of 10" if her own factor is wrong too, and otherwise nothing.
fn at_due_factor(review: Review, tube: Size) -> Text {
  if not review.reading.needs_mending(tube) { return "" }
  ", at a factor of {times(review.reading.due_factor(tube))}"
}

fn runs_dry(review: Review, breach: Breach) -> Finding {
  step = review.plan.step_for(breach.tube)
  (source, held) = (vessel(step.source), review.bench.vessels[step.source])
  asks = "{title(breach.tube)} asks for {volume(step.transfer)}, but {source}"
  what_to_do = if step.source == stock {
    on_dry_stock(review)
  } else {
    on_dry_tube(review, step.source)
  }

  if not review.forgot_earlier_draw(breach) {
    detail = "{asks} has only {volume(held.left)}, so the run stopped there."
    return Finding { heading: "There isn’t enough in {source}", detail, advice: what_to_do }
  }

  detail = "{asks} has already given {gifts_from(review, step.source)}. That leaves "
    + "{volume(held.left)} of its {volume(held.filled)}, so the run stopped there."
  Finding {
    heading: "Liquid forgotten after a transfer from {source}",
    detail,
    advice: what_to_do,
    picture: picture.of_leftover(step.transfer, held.filled, held.left),
  }
}

fn on_dry_tube(review: Review, tube: Size) -> Text {
  owed = review.duty_of(tube)
  keeping = if owed.keep > 0 { ", so that it keeps {volume(owed.keep)}" } else { "" }
  or_less = if remedy.would_taking_less_do(review, tube) { ", or take less" } else { "" }
  scaling = "Make at least {volume(owed.total())} in {vessel(tube)}{keeping}{or_less}."
  advice.on_size(review, tube, owed.total(), scaling)
}

fn on_dry_stock(review: Review) -> Text {
  can_take_less = remedy.would_taking_less_do(review, stock)
  all = "That’s all the stock there is"
  if review.bench.tubes_made() == 0 {
    return "{all}, so {if can_take_less { "take less" } else { "change the plan to need less of it" }}."
  }

  change = if can_take_less { "Take less" } else { "Change an earlier tube" }
  "{all}. {change}, or draw on a tube that you’ve already made."
}
