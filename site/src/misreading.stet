// Works out what a learner was thinking. Her own volumes are read again in each mistaken way, and a
// way that lands exactly on the target explains why she expected them to work.
import ./factor { Factor, undiluted }
import ./plan { Plan, Step }

// A mistaken way to read the steps in `chain`. In the tubes of `as_parts`, the water was taken for
// the total. The factors of the tubes in `added` were added on, where they should have multiplied.
pub data Misreading { chain: List<Size>, as_parts: List<Size>, added: List<Size> }
  where chain.size >= 1

// The tube that she took for the target.
pub fn Misreading.tube(self) -> Size { @chain[@chain.size - 1] }

pub fn Misreading.slipped_tubes(self) -> List<Size> {
  @chain.filter(tube => @as_parts.has(tube) or @added.has(tube))
}

// The factor that she saw in one step.
pub fn Misreading.step_factor(self, plan: Plan, tube: Size) -> Factor {
  step = plan.step_for(tube)
  if @as_parts.has(tube) {
    Factor { whole: step.water, part: step.transfer }
  } else {
    step.factor()
  }
}

// The factor that she expected to have reached by one of the chain's tubes.
pub fn Misreading.expected_at(self, plan: Plan, tube: Size) -> Factor {
  var factor = undiluted
  for link in @chain {
    if link > tube { break }
    seen = @step_factor(plan, link)
    factor = if @added.has(link) { factor.plus(seen) } else { factor.times(seen) }
  }

  factor
}

// Nobody takes equal parts for "1 in 1", or counts a step with no water as a factor to add.
fn Misreading.is_plausible(self, plan: Plan) -> Bool {
  @as_parts.all(tube => plan.step_for(tube).water > plan.step_for(tube).transfer)
    and (@added.is_empty() or @chain.all(tube => plan.step_for(tube).water > 0))
}

// Every choice of one or more tubes, with the longest first.
fn choices_of(tubes: [Size]) -> List<List<Size>> {
  var choices: List<List<Size>> = [[]]
  for tube in tubes { choices = choices + choices.map(choice => choice + [tube]) }
  choices.filter(choice => not choice.is_empty()).sorted_by(choice => -choice.size)
}

// A habit that runs through the whole chain is likelier than a lapse in part of it, so the habits
// come first.
fn candidates(chain: List<Size>) -> List<Misreading> {
  require chain.size >= 1

  var found: List<Misreading> = [Misreading { chain, as_parts: chain, added: [] }]
  if chain.size > 1 {
    found.push(Misreading { chain, as_parts: [], added: chain[1..] })
    found.push(Misreading { chain, as_parts: chain, added: chain[1..] })
  }

  for as_parts in choices_of(chain)[1..] { found.push(Misreading { chain, as_parts, added: [] }) }
  for from in 2..chain.size {
    found.push(Misreading { chain, as_parts: [], added: chain[from..] })
  }

  found
}

// Finds a misreading by which the tube would be 1 in `target`. It never puts a slip in one of the
// `trusted` tubes, which came out as she meant them to.
pub fn explain(plan: Plan, tube: Size, target: Int, trusted: [Size] = []) -> Misreading? {
  claim if result is some(found) { found.expected_at(plan, tube).is_one_in(target) }

  candidates(plan.chain_to(tube)).first_where(candidate => {
    candidate.is_plausible(plan)
      and not candidate.slipped_tubes().any(slipped => trusted.has(slipped))
      and candidate.expected_at(plan, tube).is_one_in(target)
  })
}
