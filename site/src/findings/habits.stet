// Words for the three mistakes that the page recognizes.
import ../factor { Factor }
import ../judge
import ../misreading { Misreading }
import ../notation { ratio, times, title, vessel, volume }
import ../request { Target }
import ../review { Review }
import ./advice
import ./finding { Finding }
import ./picture

pub fn parts_for_total(review: Review, found: Misreading, tubes: [Size]) -> Finding {
  tube = tubes[0]
  step = review.plan.step_for(tube)
  (transfer, water) = (volume(step.transfer), volume(step.water))
  seen = found.step_factor(review.plan, tube)
  meant = ratio(seen)
  exactly = if notation.is_rounded(seen) {
    " {advice.on_rounded_factor(review.request.kit, review.reading.meant(step.source), seen)}"
  } else {
    ""
  }

  others = notation.listed(tubes[1..].map(vessel))
  Finding {
    heading: "Parts confused with the total in {vessel(tube)}",
    detail: "It looks as if you meant {transfer} with {water} of water to be {meant}. But the "
      + "transfer is part of the total too, and {transfer} in {volume(step.total())} is "
      + "{ratio(step.factor())}."
      + (if others.is_empty() { "" } else { " The same happened in {others}." }),
    advice: "For {meant}, {water} is the total, so the water is {water} − {transfer} = "
      + "{volume(step.water - step.transfer)}.{exactly}",
    picture: picture.of_parts(step),
  }
}

pub fn added_factors(review: Review, found: Misreading, tubes: [Size], target: Target) -> Finding {
  tube = tubes[0]
  start = found.expected_at(review.plan, review.plan.step_for(tube).source)
  factors = [start] + tubes.map(it => found.step_factor(review.plan, it))
  var product = factor.undiluted
  for it in factors { product = product.times(it) }
  Finding {
    heading: "Factors added together in {vessel(tube)}",
    detail: "It looks as if you added: {factors.map(times).join(" + ")} "
      + "{notation.equals(target.factor)}. But {vessel(tube)} dilutes what is already diluted, so the "
      + "factors multiply: {factors.map(times).join(" × ")} {notation.equals(product)}.",
    advice: steps_needed(review, found, tubes, start),
    picture: picture.of_factors(factors),
  }
}

// Gives a step for each strength that the tubes were meant to reach, so that none is skipped.
fn steps_needed(review: Review, found: Misreading, tubes: [Size], start: Factor) -> Text {
  var steps = List<Text>(), from = start
  for tube in tubes {
    meant = found.expected_at(review.plan, tube)
    target = review.request.targets.first_where(it => meant.matches(it.factor)) else continue
    steps.push(advice.on_factor(review.request.kit, from, target.factor))
    from = target.factor
  }

  steps.join(" ")
}

// Gives "20 µL to tube B and 30 µL to tube C", for the transfers that were made from a vessel.
pub fn gifts_from(review: Review, source: Size) -> Text {
  made = review.plan.first(review.bench.tubes_made())
  takers = made.tubes().filter(tube => made.step_for(tube).source == source)
  notation.listed(takers.map(tube => "{volume(made.step_for(tube).transfer)} to {vessel(tube)}"))
}

pub fn drawn_down(review: Review, tube: Size, target: Target) -> Finding {
  held = review.bench.vessels[tube]
  given = held.filled - held.left
  elsewhere = judge.amount_at(review.bench, target) - held.left
  keep = target.amount - elsewhere
  besides = if elsewhere > 0 { " besides the other {volume(elsewhere)}" } else { "" }
  short = review.faulty_tubes().first_where(it => review.plan.step_for(it).source == tube)
  caution =
    short.map(it => " Mend {vessel(it)} first, since it may need a larger transfer.") else ""
  scaling = "Make enough to keep and to pass on: at least {volume(keep)} + {volume(given)} = "
    + "{volume(keep + given)}.{caution}"
  Finding {
    heading: "Liquid forgotten after a transfer from {vessel(tube)}",
    detail: "{title(tube)} has the right strength. You made {volume(held.filled)}, but it then gave "
      + "{gifts_from(review, tube)}. That leaves {volume(held.left)}, and "
      + "{volume(keep)} is needed{besides}.",
    advice: advice.on_size(review, tube, keep + given, scaling),
    picture: picture.of_leftover(keep, held.filled, held.left),
  }
}
