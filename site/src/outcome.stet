// What became of each target, and why.
import ./bench { Bench }
import ./judge
import ./misreading { Misreading }
import ./plan { Plan }
import ./reading { Reading }
import ./request { Target }

pub type Outcome =
  | met
  // A tube would have had the right strength, but the run stopped short.
  | interrupted
  // The tube was right and held enough, until some of it was drawn off.
  | drawn_down(tube: Size)
  | too_little(tube: Size)
  | misread(Misreading)
  // The tube's own step is right, but it draws on a tube that went wrong.
  | inherited(tube: Size)
  // No known habit explains the strength. `culprit` is where the chain went astray.
  | missed(tube: Size, culprit: Size)
  | unattempted

pub fn outcome_of(reading: Reading, plan: Plan, bench: Bench, target: Target) -> Outcome {
  claim (result is :met)
    == (judge.amount_at(bench, target) >= target.amount
      and reading.misreading_of(target.factor) is none)
  claim if result is :drawn_down(tube) {
    bench.vessels[tube].left < target.amount <= bench.vessels[tube].filled
  }

  // Her tube for this strength went wrong, even if another one has it by luck.
  if reading.misreading_of(target.factor) is some(found) { return :misread(found) }
  if judge.amount_at(bench, target) >= target.amount { return :met }
  right_tubes = reading.right_tubes(target.factor)
  last = right_tubes.last() else return wrong_strength(reading, target)
  if bench.tubes_made() < plan.steps.size { return :interrupted }
  drawn_down = right_tubes.first_where(tube => {
    bench.vessels[tube].left < target.amount <= bench.vessels[tube].filled
  })

  if drawn_down is some(tube) { :drawn_down(tube) } else { :too_little(last) }
}

fn wrong_strength(reading: Reading, target: Target) -> Outcome {
  claim result is :inherited(_) | :missed(_, _) | :unattempted

  miss = reading.miss_of(target.factor) else return :unattempted
  if reading.reached(miss.culprit).is_one_in(target.factor) { return :inherited(miss.tube) }
  :missed(miss.tube, miss.culprit)
}
