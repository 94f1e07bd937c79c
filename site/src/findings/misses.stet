// Words for a target that was missed, where no known habit explains it.
import ../judge
import ../notation { ratio, times, title, vessel, volume }
import ../plan { max_tubes }
import ../problem { Problem }
import ../request { Target }
import ../review { Review }
import ./advice
import ./finding { Finding }

// A miss this small is probably a rounded volume.
const near_miss = 0.01

pub fn too_little(review: Review, tube: Size, target: Target) -> Finding {
  have = judge.amount_at(review.bench, target)
  enough = review.bench.vessels[tube].filled + target.amount - have
  scaling = "Scale up the transfer and the water together, to make at least {volume(enough)}."
  Finding {
    heading: "Too little in {vessel(tube)}",
    detail: "The strength is right, but you end with {volume(have)} of it, and "
      + "{volume(target.amount)} is needed.",
    advice: advice.on_size(review, tube, enough, scaling),
  }
}

pub fn missed(
  problem: Problem,
  review: Review,
  tube: Size,
  culprit: Size,
  target: Target,
) -> Finding {
  step = review.plan.step_for(culprit)
  (reached, aim) = (review.reading.reached(culprit), review.reading.meant(culprit))
  wanted = target.factor
  is_too_weak = reached.is_weaker_than(aim)
  fault = if is_too_weak { "too weak" } else { "too strong" }

  // The step is judged from what its source was meant to be, since that's to be mended too.
  start = review.reading.meant(step.source)
  brings = if start == review.plan.factor_of(step.source) {
    "That brings it"
  } else {
    "With {vessel(step.source)} at {ratio(start)}, that would bring it"
  }

  is_so_now = review.plan.factor_of(culprit).is_weaker_than(aim) == is_too_weak
  verb = if is_so_now { "is" } else { "would be" }
  remark = if (reached.approximate() / aim.approximate() - 1.0).abs() < near_miss {
    " It’s very close, but it has to be exact, so choose volumes that need no rounding."
  } else if culprit != tube and reached.is_weaker_than(wanted) {
    " No later tube can make it stronger."
  } else {
    ""
  }

  leading_in = if aim.matches(wanted) {
    ""
  } else {
    " For {vessel(tube)} to reach the target, {vessel(culprit)} has to be {ratio(aim)}."
  }

  Finding {
    heading: "{title(culprit)} {verb} {fault} for {problem.strength_at(wanted)}",
    detail: "{volume(step.transfer)} from {vessel(step.source)} in a total of "
      + "{volume(step.total())} is a factor of {times(step.factor())}. {brings} to "
      + "{ratio(reached)}, and the target is {ratio(wanted)}"
      + "{notation.parts_if_rounded(wanted)}.{remark}{leading_in}",
    advice: advice.on_factor(review.request.kit, start, aim),
  }
}

pub fn inherited(review: Review, tube: Size) -> Finding {
  step = review.plan.step_for(tube)
  at_fault = review.plan.chain_to(step.source).filter(it => review.reading.needs_mending(it))
  Finding {
    heading: "{title(tube)} inherits the error",
    detail: "Its own factor of {times(step.factor())} is right, but it draws on {vessel(step.source)}.",
    advice: "Mend {notation.listed(at_fault.map(vessel))}, and this strength will follow.",
  }
}

pub fn unattempted(problem: Problem, review: Review, target: Target) -> Finding {
  wanted = target.factor
  what_to_do = if review.plan.steps.size < max_tubes {
    "Add a tube for it."
  } else {
    "The rack is full, so change one of your tubes to make it."
  }

  Finding {
    heading: "No tube makes {problem.strength_at(wanted)}",
    detail: "Each strength needs a tube of its own, and this one is {ratio(wanted)}"
      + "{notation.parts_if_rounded(wanted)}.",
    advice: what_to_do,
  }
}
