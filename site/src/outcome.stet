// What became of each target, and why.
import ./bench { Bench }
import ./judge
import ./misreading { Misreading }
import ./plan { Plan }
import ./reading { Reading }
import ./request { Target }

pub type Outcome =
  | met
  // A tube would have had the right strength, but the run stopped short.
  | interrupted
  // She made enough of the strength, in one tube or several, but some was drawn off from this one.
  | drawn_down(tube: Size)
  | too_little(tube: Size)
  | misread(Misreading)
  // The tube's own step is right, but it draws on a tube that went wrong.
  | inherited(tube: Size)
  // No known habit explains the strength. `culprit` is where the chain went astray.
  | missed(tube: Size, culprit: Size)
  | unattempted

pub fn outcome_of(reading: Reading, plan: Plan, bench: Bench, target: Target) -> Outcome {
  claim (result is :met)
    == (judge.amount_at(bench, target) >= target.amount
      and reading.misreading_of(target.factor) is none)
  claim if result is :drawn_down(tube) {
    bench.vessels[tube].left < bench.vessels[tube].filled
      and judge.amount_at(bench, target) < target.amount
      and target.amount <= volume_of(plan, makers_of(reading, plan, target))
  }

  // Her tube for this strength went wrong, even if another one has it by luck.
  if reading.misreading_of(target.factor) is some(found) { return :misread(found) }
  if judge.amount_at(bench, target) >= target.amount { return :met }
  makers = makers_of(reading, plan, target)
  last = makers.last() else return wrong_strength(reading, target)
  if bench.tubes_made() < plan.steps.size { return :interrupted }
  if volume_of(plan, makers) < target.amount { return :too_little(last) }
  givers = makers.filter(tube => bench.vessels[tube].left < bench.vessels[tube].filled)
  largest = givers.max_by(tube => bench.vessels[tube].filled) else panic("no liquid goes missing")
  :drawn_down(largest)
}

// The tubes in which a strength is made. One with no water only has a share of its source.
fn makers_of(reading: Reading, plan: Plan, target: Target) -> List<Size> {
  reading.right_tubes(target.factor).filter(tube => plan.step_for(tube).water > 0)
}

fn volume_of(plan: Plan, tubes: [Size]) -> Int { tubes.sum(tube => plan.step_for(tube).total()) }

fn wrong_strength(reading: Reading, target: Target) -> Outcome {
  claim result is :inherited(_) | :missed(_, _) | :unattempted

  match reading.miss_of(target.factor) {
    some(:wrong_step(tube, culprit)) => :missed(tube, culprit)
    some(:inherited(tube)) => :inherited(tube)
    none => :unattempted
  }
}
