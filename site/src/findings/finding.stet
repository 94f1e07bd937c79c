// Puts a review into words, using the learner's own volumes.
import ../judge
import ../notation { vessel, volume }
import ../outcome { Outcome }
import ../problem { Problem }
import ../request { Target }
import ../review { Review }
import ./habits
import ./limits
import ./misses
import ./picture { Picture }

pub data Finding { heading: Text, detail: Text, advice: Text, picture: Picture? = none }

pub fn findings(problem: Problem, review: Review) -> List<Finding> {
  var found = List<Finding>()
  for i, target in review.request.targets {
    // One slip can spoil several targets. It's told once, for the weakest, which has gone furthest.
    told_later =
      review.outcomes[i + 1..].flat_map(it => if it is :misread(later) { later.chain } else { [] })
    found += about_outcome(problem, review, target, review.outcomes[i], told_later)
  }

  found + review.breaches.map(breach => limits.about_breach(review, breach))
}

fn about_outcome(
  problem: Problem,
  review: Review,
  target: Target,
  outcome: Outcome,
  told_later: [Size],
) -> List<Finding> {
  match outcome {
    :met | :interrupted => []
    :misread(found) => {
      as_parts = found.as_parts.filter(tube => not told_later.has(tube))
      added = found.added.filter(tube => not told_later.has(tube))
      var told = List<Finding>()
      if not as_parts.is_empty() { told.push(habits.parts_for_total(review, found, as_parts)) }
      if not added.is_empty() {
        told.push(habits.added_factors(review, found, added, target))
      }

      told
    }
    :drawn_down(tube) => [habits.drawn_down(review, tube, target)]
    :too_little(tube) => [misses.too_little(review, tube, target)]
    :missed(tube, culprit) => [misses.missed(problem, review, tube, culprit, target)]
    :inherited(tube) => [misses.inherited(review, tube)]
    :unattempted => [misses.unattempted(problem, review, target)]
  }
}

// Says where each target ended up, for a plan that was accepted.
pub fn deliveries(problem: Problem, review: Review) -> List<Text> {
  review.request.targets.map(target => {
    tubes = review.tubes_holding(target)
    amount = volume(judge.amount_at(review.bench, target))
    strength = problem.strength_at(target.factor)
    "{amount} at {strength} in {notation.listed(tubes.map(vessel))}"
  })
}
