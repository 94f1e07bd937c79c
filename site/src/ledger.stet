// An account of every vessel after a run, which shows where the liquid and the dye went.
import fields
import ./factor { Factor, undiluted }
import ./notation { bare_volume, ratio, volume }
import ./plan { stock }
import ./problem { Problem }
import ./review { Review }

pub data Entry {
  vessel: Text,
  mixed: Text,
  dilution: Text,
  // The dilution that she seems to have expected, if that's not what she got.
  expected: Text?,
  passed_on: Text,
  left: Text,
  dye: Text,
  is_faulty: Bool,
}

pub Entry is fields.Fields

pub fn entries(problem: Problem, review: Review) -> List<Entry> {
  List.filled_by(review.bench.vessels.size, i => {
    held = review.bench.vessels[i]

    // A slip can change nothing, since 2 + 2 is 2 × 2.
    expected = expected_at(review, i).map(ratio)
    Entry {
      vessel: notation.title(i),
      mixed: mixed(review, i),
      dilution: if i == stock { "full strength" } else { ratio(held.factor) },
      expected: if expected == ratio(held.factor) { none } else { expected },
      passed_on: if held.left == held.filled { "–" } else { volume(held.filled - held.left) },
      left: volume(held.left),
      dye: notation.dye_mass(problem.stock_strength, held.factor, held.left),
      is_faulty: review.faulty_tubes().has(i),
    }
  })
}

fn mixed(review: Review, vessel: Size) -> Text {
  filled = volume(review.bench.vessels[vessel].filled)
  if vessel == stock { return filled }
  step = review.plan.step_for(vessel)
  "{bare_volume(step.transfer)} + {bare_volume(step.water)} = {filled}"
}

fn expected_at(review: Review, vessel: Size) -> Factor? {
  for outcome in review.outcomes {
    :misread(found) = outcome else continue
    if found.chain.has(vessel) and found.slipped_tubes().any(slipped => slipped <= vessel) {
      return found.expected_at(review.plan, vessel)
    }
  }

  none
}

// The bench is proved to lose nothing, so the totals are just what was brought to it.
pub fn balance(problem: Problem, review: Review) -> Text {
  stock_volume = review.request.kit.stock_volume
  "The vessels hold {volume(review.bench.supplied)} in all: {volume(stock_volume)} of stock and "
    + "{volume(review.bench.supplied - stock_volume)} of water. Between them they have the stock’s "
    + "whole {notation.dye_mass(problem.stock_strength, undiluted, stock_volume)} of dye."
}
