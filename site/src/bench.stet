// The bench carries out a plan, one transfer at a time.
import ./factor { Factor, undiluted }
import ./on_paper
import ./plan { Plan, Step, Volume, max_tubes, max_volume }

// `filled` is what the vessel held before anything was drawn from it, and `left` what it holds now.
pub data Vessel { filled: Int, left: Int, factor: Factor }

pub type Bench {
  pub readonly vessels: List<Vessel>,
  // All the stock and water that has been brought to the bench.
  pub readonly supplied: Int,
}
  claim @vessels.size >= 1
  claim @vessels.sum(vessel => vessel.left) == @supplied
  claim every vessel in @vessels { 0 <= vessel.left <= vessel.filled }

pub fn Bench.new(stock_volume: Volume) -> Bench {
  Bench {
    vessels: [Vessel { filled: stock_volume, left: stock_volume, factor: undiluted }],
    supplied: stock_volume,
  }
}

// A vessel's dye is left × part ÷ whole. This says that dye(before) = dye(after) + dye(tube), with
// the denominators multiplied out.
spec fn shares_dye(before: Vessel, after: Vessel, tube: Vessel) -> Bool {
  (b, a, t) = (before.factor, after.factor, tube.factor)
  before.left * b.part * a.whole * t.whole
    == after.left * a.part * b.whole * t.whole + tube.left * t.part * b.whole * a.whole
}

// Makes the next tube. Returns false if its source doesn't hold enough.
pub fn Bench.mix(edit self, step: Step) -> Bool {
  require step.source < @vessels.size
  spec before = old @vessels[step.source]
  spec count = old @vessels.size
  claim result == (step.transfer <= before.left)
  claim if not result { identical(self, old self) }
  claim if result {
    @vessels.size == count + 1 and @supplied == old @supplied + step.water
  }

  // The source loses exactly what the tube gains, both of liquid and of dye.
  claim if result {
    @vessels[step.source] == Vessel { ..before, left: before.left - step.transfer }
  }

  claim if result { @vessels[count].left == step.transfer + step.water }
  claim if result { shares_dye(before, @vessels[step.source], @vessels[count]) }
  claim every other in 0..count {
    other == step.source or @vessels[other] == old @vessels[other]
  }

  source = @vessels[step.source]
  if step.transfer > source.left { return false }
  factor = source.factor.times(step.factor())
  @vessels[step.source].left -= step.transfer
  @vessels.push(Vessel { filled: step.total(), left: step.total(), factor })
  @supplied += step.water
  true
}

// Whether the bench holds what the first `count` steps should leave on it.
pub spec fn Bench.follows(self, stock_volume: Int, steps: [Step], count: Int) -> Bool {
  0 <= count <= steps.size
    and @vessels.size == count + 1
    and (every i, vessel in @vessels {
      vessel.filled == on_paper.put_in(stock_volume, steps, i)
        and vessel.left == vessel.filled - on_paper.taken_out(steps[..count], i)
        and vessel.factor.part == on_paper.stock_parts(steps, i)
        and vessel.factor.whole == on_paper.all_parts(steps, i)
    })
}

pub spec fn most_parts(vessel: Int) -> Int {
  decreases vessel

  if vessel <= 0 { 1 } else { most_parts(vessel - 1) * 2 * max_volume }
}

// Each tube multiplies a factor's terms by at most its total volume, so a full rack's fit an i128.
proof fn parts_are_bounded(steps: [Step], vessel: Int) {
  require 0 <= vessel <= max_tubes
  decreases vessel
  claim 1 <= on_paper.stock_parts(steps, vessel) <= on_paper.all_parts(steps, vessel)
  claim on_paper.all_parts(steps, vessel) <= most_parts(vessel) <= most_parts(max_tubes)

  if steps.get(vessel - 1) is some(step) and step.source < vessel {
    parts_are_bounded(steps, step.source)
  }
}

// Carries out the plan, and stops short at a transfer whose source doesn't hold enough.
pub fn run(stock_volume: Volume, plan: Plan) -> Bench {
  claim result.follows(stock_volume, plan.steps, result.tubes_made())
  claim (result.tubes_made() == plan.steps.size)
    == on_paper.never_runs_dry(stock_volume, plan.steps)
  claim if plan.steps.get(result.tubes_made()) is some(next) {
    next.transfer > result.vessels[next.source].left
  }

  claim result.supplied == stock_volume + plan.steps[..result.tubes_made()].sum(step => step.water)
  claim every vessel in result.vessels {
    vessel.factor.part <= vessel.factor.whole <= most_parts(max_tubes)
  }

  claim never panics

  var bench = Bench(stock_volume)
  for done, step in plan.steps {
    invariant bench.follows(stock_volume, plan.steps, done)

    proof parts_are_bounded(plan.steps, step.source)
    if not bench.mix(step) { break }
  }

  bench
}

pub fn Bench.tubes_made(self) -> Size { @vessels.size - 1 }
