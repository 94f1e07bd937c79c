import random
import ./helpers { plan_of }
import ./judge
import ./plan { max_volume, microliters }
import ./request { TargetFactor }

// The kit and the amounts are in whole microliters, and a target is (whole, part, amount).
fn request_with(kit: (Int, Int, Int), targets: [(Int, Int, Int)]) -> Request {
  Request {
    kit: Kit {
      stock_volume: microliters(kit.0),
      pipette_min: microliters(kit.1),
      capacity: microliters(kit.2),
    },
    targets: targets.map(((whole, part, amount)) => Target {
      factor: Factor { whole, part },
      amount: microliters(amount),
    }),
  }
}

test "one tube is enough for 3 parts in 10" {
  expect shortest_plan(request_with((100, 10, 500), [(10, 3, 200)])) == plan_of([(0, 60, 140)])
}

test "full tubes can't feed each other, so each draws on the stock" {
  targets = [(10, 1, 200), (5, 2, 200), (4, 1, 200)]
  expect shortest_plan(request_with((150, 10, 200), targets))
    == plan_of([(0, 80, 120), (0, 50, 150), (0, 20, 180)])
  expect shortest_plan(request_with((149, 10, 200), targets)) is none
}

test "a full target gets a helper of its own strength" {
  request = request_with((100, 20, 200), [(10, 1, 200), (100, 1, 200)])
  plan = shortest_plan(request) else panic("no plan was found")
  expect plan.steps.size == 3 and judge.accepts(request, plan)
}

test "a deep dilution is found if five tubes can reach it" {
  expect shortest_plan(request_with((20, 5, 200), [(23_700, 1, 100)]))?.steps.size == 4
  expect shortest_plan(request_with((100, 20, 200), [(100_000, 1, 100)]))?.steps.size == 5
  expect shortest_plan(request_with((100, 50, 200), [(100_000, 1, 100)])) is none
}

// The steps that README.md promises to try. They're written out again, so that a slip in the
// search's own list shows.
const promised_steps = [2, 3, 4, 5, 10, 20, 50, 100]

// A plan of the kind that has to be found, and a request that it only just meets.
fn planted(edit rng: random.Rng) -> (Request, Plan)? {
  count = rng.between(1, max_tubes)
  var steps = List<Step>(), keeps = List<Int>(), targets = List<Target>()
  for i in 0..count {
    is_target = i == count - 1 or rng.chance(0.35)
    part = if is_target { rng.between(1, 12) } else { 1 }
    whole = if is_target { part + rng.between(1, 30) } else { promised_steps[rng.below(8)] }
    steps.push(Step {
      source: if rng.chance(0.5) { i } else { rng.below(i + 1) },
      transfer: part,
      water: whole - part,
    })

    keeps.push(if is_target { rng.between(1, 2000) } else { 0 })
  }

  least = rng.between(1, 200)
  for i in reverse 0..count {
    (step, needed) = (steps[i], keeps[i] + Plan { steps }.taken_from(i + 1))
    var scale = 1
    while scale * step.total() < needed or scale * min(step.transfer, step.water) < least {
      scale += 1
    }

    if scale * step.total() > max_volume / max_tubes { return none }
    steps[i] = Step { ..step, transfer: scale * step.transfer, water: scale * step.water }
  }

  plan = Plan { steps }
  for tube in plan.tubes().filter(it => keeps[it - 1] > 0) {
    factor = try TargetFactor.of(plan.factor_of(tube).in_lowest_terms())
    if targets.size == 3 or targets.any(it => it.factor == factor) { return none }
    targets.push(Target { factor, amount: plan.step_for(tube).total() - plan.taken_from(tube) })
  }

  kit = Kit {
    stock_volume: plan.taken_from(stock),
    pipette_min: try steps.map(it => min(it.transfer, it.water)).min(),
    capacity: try steps.map(it => it.total()).max(),
  }

  (Request { kit, targets }, plan)
}

test "where there's a plan of the right kind, one is found that's no longer" (seed: u32) {
  var rng = random.new(seed)
  for _ in 0..10 {
    (request, plan) = planted(edit rng) else continue
    expect judge.accepts(request, plan)
    found = shortest_plan(request) else panic("no plan was found")
    expect judge.accepts(request, found) and found.steps.size <= plan.steps.size
  }
}

// The model tries tubes in every order, and counts up to their volumes. A tube is its source, its
// strength as (whole, part), and what it keeps.
data Tube { source: Size, whole: Int, part: Int, keep: Int }

fn fits(kit: Kit, tubes: [Tube]) -> Bool {
  var needed = tubes.map(it => it.keep)
  for i in reverse 1..tubes.size {
    (tube, source) = (tubes[i], tubes[tubes[i].source])
    (whole, part) = (tube.whole * source.part, tube.part * source.whole)
    var transfer = kit.pipette_min
    loop {
      total = transfer * whole / part
      if total > kit.capacity or whole < part { return false }
      is_measurable = total == transfer or total - transfer >= kit.pipette_min
      if transfer * whole % part == 0 and total >= needed[i] and is_measurable { break }
      transfer += 1
    }

    needed[tube.source] += transfer
  }

  needed[0] <= kit.stock_volume
}

fn has_plan(kit: Kit, tubes: List<Tube>, targets: [Target], helpers: Int) -> Bool {
  if not fits(kit, tubes) { return false }
  if targets.is_empty() { return true }
  for source, from in tubes {
    for target in targets {
      (whole, part) = (Int(target.factor.whole), Int(target.factor.part))
      tube = Tube { source, whole, part, keep: target.amount }
      if has_plan(kit, tubes + [tube], targets.filter(it => it != target), helpers) { return true }
    }

    for step in promised_steps {
      tube = Tube { source, whole: from.whole * step, part: from.part, keep: 0 }
      if helpers > 0 and has_plan(kit, tubes + [tube], targets, helpers - 1) { return true }
    }
  }

  false
}

test "the search agrees with a plain one on how few tubes will do, or that none will" (seed: u32) {
  var rng = random.new(seed)
  kit = Kit {
    stock_volume: rng.between(4, 60),
    pipette_min: rng.between(2, 8),
    capacity: rng.between(20, 60),
  }

  var targets = List<Target>()
  for _ in 0..rng.between(1, 3) {
    whole = [4, 5, 6, 10, 12, 20, 25, 40, 70, 100, 300, 1000][rng.below(12)]
    factor = Factor { whole, part: [1, 1, 2, 3][rng.below(4)] }.in_lowest_terms()
    if targets.any(it => it.factor == factor) { continue }
    targets.push(Target { factor, amount: min(rng.between(1, 60), kit.capacity) })
  }

  vial = Tube { source: 0, whole: 1, part: 1, keep: 0 }
  fewest = [1, 2, 3, 4, 5].first_where(
    it => it >= targets.size and has_plan(kit, [vial], targets, it - targets.size)
  )
  found = shortest_plan(Request { kit, targets })
  expect found?.steps.size == fewest
  if found is some(plan) { expect judge.accepts(Request { kit, targets }, plan) }
}
