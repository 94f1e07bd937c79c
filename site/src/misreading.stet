// Works out what a learner was thinking. Her own volumes are read again in each mistaken way, and a
// way that lands exactly on the target explains why she expected them to work.
import ./factor { Factor, undiluted }
import ./plan { Plan, Step }

// A mistaken way to read the steps in `chain`. In the tubes of `as_parts`, the water was taken for
// the total. The factors of the tubes in `added` were added on, where they should have multiplied.
pub data Misreading { chain: List<Size>, as_parts: List<Size>, added: List<Size> }
  where chain.size >= 1

// The tube that she took for the target.
pub fn Misreading.tube(self) -> Size { @chain[@chain.size - 1] }

pub fn Misreading.slipped_tubes(self) -> List<Size> {
  @chain.filter(tube => @as_parts.has(tube) or @added.has(tube))
}

// Whether the two read each step that they share in the same way.
pub fn Misreading.agrees_with(self, other: Misreading) -> Bool {
  @chain.all(tube => {
    not other.chain.has(tube)
      or (@as_parts.has(tube) == other.as_parts.has(tube)
        and @added.has(tube) == other.added.has(tube))
  })
}

// The factor that she saw in one step.
pub fn Misreading.step_factor(self, plan: Plan, tube: Size) -> Factor {
  step = plan.step_for(tube)
  if @as_parts.has(tube) {
    Factor { whole: step.water, part: step.transfer }
  } else {
    step.factor()
  }
}

// The factor that she expected to have reached by one of the chain's tubes.
pub fn Misreading.expected_at(self, plan: Plan, tube: Size) -> Factor {
  var factor = undiluted
  for link in @chain {
    if link > tube { break }
    seen = @step_factor(plan, link)
    factor = if @added.has(link) { factor.plus(seen) } else { factor.times(seen) }
  }

  factor
}

// Nobody takes equal parts for "1 in 1", or counts a step with no water as a factor to add.
fn Misreading.is_plausible(self, plan: Plan) -> Bool {
  @as_parts.all(tube => plan.step_for(tube).water > plan.step_for(tube).transfer)
    and (@added.is_empty() or @chain.all(tube => plan.step_for(tube).water > 0))
}

// A habit that runs through the whole chain is likelier than a lapse in part of it, and one mistake
// is likelier than two. Small factors often add up to a target by chance, so adding comes second.
fn Misreading.unlikeliness(self) -> Int {
  is_habit = @as_parts.size == @chain.size or (@added.size > 0 and @added.size == @chain.size - 1)
  kind = if @added.is_empty() { 0 } else if @as_parts.is_empty() { 1 } else { 2 }
  if is_habit { kind } else { kind + 3 }
}

// Every choice of one or more tubes. Those of later tubes come first, and so win a tie.
fn choices_of(tubes: [Size]) -> List<List<Size>> {
  var choices: List<List<Size>> = [[]]
  for tube in tubes { choices = choices + choices.map(choice => choice + [tube]) }
  choices[1..].reversed()
}

fn candidates(chain: List<Size>) -> List<Misreading> {
  require chain.size >= 1

  var found = choices_of(chain).map(as_parts => Misreading { chain, as_parts, added: [] })
  for from in 1..chain.size {
    found.push(Misreading { chain, as_parts: [], added: chain[from..] })
  }

  if chain.size > 1 {
    found.push(Misreading { chain, as_parts: chain, added: chain[1..] })
  }

  found
}

// Every misreading by which one of the tubes would have the strength of `target`.
pub fn all_fitting(plan: Plan, tubes: [Size], target: Factor) -> List<Misreading> {
  claim every found in result { found.expected_at(plan, found.tube()).matches(target) }

  tubes.flat_map(tube => candidates(plan.chain_to(tube))).filter(candidate => {
    candidate.is_plausible(plan) and candidate.expected_at(plan, candidate.tube()).matches(target)
  })
}

// Finds the likeliest of them. A tie goes to one that `is_borne_out` by the rest of the plan.
pub fn explain(
  plan: Plan,
  tubes: [Size],
  target: Factor,
  is_borne_out: fn(Misreading) -> Bool,
) -> Misreading? {
  claim if result is some(found) { found.expected_at(plan, found.tube()).matches(target) }

  all_fitting(plan, tubes, target).min_by(it => (it.unlikeliness(), not is_borne_out(it)))
}
