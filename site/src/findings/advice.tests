// She does what the page says, so its advice has to be right. These tests read back the advice on
// amounts, factors and broken limits, and the ticks, for generated plans whose strengths are right
// or spoiled. They hold them against plain counts of the liquid and of the pipette's settings.
import random
import ../factor { Factor }
import ../generators { any_plan, branching_job, spoiled }
import ../notation { times, title, vessel }
import ../plan { Plan, Step, max_tubes, stock }
import ../problem { Problem, Ticket }
import ../request { Kit, Request }
import ../review { Review }
import ../typed_number { read_volume }
import ./finding { Finding }
import ./limits

// The working plan's ladder with other volumes. The rest of the rack may have a second tube of a
// strength, a share of a tube with no more water, or a side tube of some other strength.
fn resized(problem: Problem, edit rng: random.Rng) -> Plan {
  ladder = problem.working_plan.steps
  var steps = List<Step>(), source = 0, to_spare = max_tubes - ladder.size
  for step in ladder {
    factor = step.total() / step.transfer
    transfer = min(step.transfer * [1, 1, 2, 2, 3, 8][rng.below(6)] / 2, 90_000 / factor)
    steps.push(Step { source, transfer, water: transfer * (factor - 1) })
    source = steps.size
    if to_spare == 0 or rng.chance(0.4) { continue }
    to_spare -= 1
    taken = 10 * (1 + rng.below(120))
    kind = rng.below(3)
    steps.push(match kind {
      0 => steps[source - 1]
      1 => Step { source, transfer: taken, water: 0 }
      else => Step { source: 1 + rng.below(source), transfer: taken, water: 6 * taken }
    })

    if kind < 2 { source += rng.below(2) }
  }

  Plan { steps }
}

fn for_resized_plans(ticket: Ticket, check: fn(Review, List<Finding>)) {
  problem = Problem(ticket)
  var rng = random.new(ticket.seed)
  for _ in 0..40 {
    review = Review(problem.request, resized(problem, edit rng))
    check(review, finding.findings(problem, review))
  }
}

// The model: whether a tube that's made with `filled` can give all that the plan asks of it, and
// leave enough of its strength. A share of another tube only moves liquid, so it can't add any.
fn is_enough(review: Review, tube: Size, filled: Int) -> Bool {
  is_enough_in(review.plan, review.request, tube, filled)
}

fn is_enough_in(plan: Plan, request: Request, tube: Size, filled: Int) -> Bool {
  var left = plan.steps.map(step => step.transfer + step.water)
  left[tube - 1] = filled
  for step in plan.steps {
    if step.source > 0 { left[step.source - 1] -= step.transfer }
  }

  if plan.step_for(tube).water == 0 { return left[tube - 1] >= 0 }
  left[tube - 1] >= 0 and request.targets.all(target => {
    holders = plan.tubes_at(target.factor)
    not holders.has(tube) or holders.sum(it => max(left[it - 1], 0)) >= target.amount
  })
}

// The tube that a finding tells her to make more of, and how much.
fn volume_advised(plan: Plan, found: Finding) -> (Size, Int)? {
  advice = try found.advice.cut_text("at least ").1
  figure = (advice.cut_text(" = ").1 else advice).cut(' ').0
  tube = plan.tubes().first_where(it => found.heading.ends_with(vessel(it))) else panic("no tube")
  (tube, read_volume(figure))
}

test "the volume that she's told to make is enough, and no less would be" (ticket: Ticket) {
  for_resized_plans(ticket, (review, findings) => {
    for found in findings {
      (tube, advised) = volume_advised(review.plan, found) else continue
      expect is_enough(review, tube, advised) and not is_enough(review, tube, advised - 1)
      expect advised > review.plan.step_for(tube).total()
    }
  })
}

test "a tube only gets a tick if it's made with enough" (ticket: Ticket) {
  for_resized_plans(ticket, (review, _) => {
    for tube in review.finished_tubes() {
      expect is_enough(review, tube, review.plan.step_for(tube).total())
    }
  })
}

test "liquid is called forgotten just when she made enough and passed some on" (ticket: Ticket) {
  for_resized_plans(ticket, (review, _) => {
    plan = review.plan
    if review.bench.tubes_made() < plan.steps.size { return }
    has_forgotten = review.request.targets.any(target => {
      holders = plan.tubes_at(target.factor)
      diluted = plan.steps.filter(it => holders.has(it.source) and it.water > 0)
      kept = holders.sum(it => review.bench.vessels[it].left)
      kept < target.amount <= kept + diluted.sum(it => Int(it.transfer))
    })

    expect review.slips().has(:leftover) == has_forgotten
  })
}

fn expect_advice_to_fit(review: Review, findings: [Finding]) {
  (plan, capacity) = (review.plan, review.request.kit.capacity)
  for found in findings {
    if volume_advised(plan, found) is some((_, advised)) { expect advised <= capacity }
    if found.advice.contains("Add a tube") { expect plan.steps.size < max_tubes }
    if found.advice.contains("already made") { expect review.bench.tubes_made() > 0 }
  }
}

test "she's never told to do what the equipment can't" (ticket: Ticket, steps: List<Step>) {
  for_resized_plans(ticket, (review, findings) => expect_advice_to_fit(review, findings))
  problem = Problem(ticket)
  review = Review(problem.request, any_plan(steps))
  expect_advice_to_fit(review, finding.findings(problem, review))
}

test "she's only told that a tube is too small for its job if it is" (ticket: Ticket) {
  for_resized_plans(ticket, (review, findings) => {
    for tube in review.plan.tubes() {
      if findings.any(it => it.advice.starts_with("{title(tube)} would need")) {
        expect not is_enough(review, tube, review.request.kit.capacity)
      }
    }
  })
}

// The model: whether some setting of the pipette gives a tube with just these parts.
fn can_be_made(kit: Kit, part: i128, whole: i128) -> Bool {
  for transfer in kit.pipette_min..=kit.capacity {
    total = whole * transfer / part
    is_measurable = total == transfer or total - transfer >= kit.pipette_min
    if whole * transfer % part == 0 and total <= kit.capacity and is_measurable { return true }
  }

  false
}

test "advice on a second step can be followed exactly, or says not to try" (ticket: Ticket) {
  problem = Problem(ticket)
  (kit, target) = (problem.request.kit, problem.request.targets[0])
  var rng = random.new(ticket.seed)
  for _ in 0..20 {
    unit = [1, 10, 50][rng.below(3)]
    first = Step {
      source: 0,
      transfer: unit * (1 + rng.below(40)),
      water: unit * (1 + rng.below(99)),
    }

    advice = on_factor(kit, first.factor(), target.factor)
    (part, whole) = (target.factor.part * first.total(), target.factor.whole * first.transfer)
    is_possible = can_be_made(kit, part, whole)
    expect advice.contains("split") == not is_possible
    expect advice.contains("To be exact") == (is_possible and advice.contains("≈"))
    given = advice.cut_text("take ").1 else continue
    words = given.replace(",", "").replace(".", "")
    [taken, total] = words.words().list().filter_map(it => it.to_int()) else panic("no parts")
    expect part * total == whole * taken and taken.gcd(total) == 1
  }
}

// The working plan with mistakes in its strengths, and each tube made up to ten times too large or
// too small.
fn for_spoiled_plans(ticket: Ticket, check: fn(Review, List<Finding>)) {
  var rng = random.new(ticket.seed)
  for problem in [Problem(ticket), branching_job(edit rng)] {
    for _ in 0..20 {
      var steps = spoiled(problem.working_plan, edit rng).steps
      for edit step in steps {
        tenths = [1, 5, 10, 10, 10, 20, 100][rng.below(7)]
        if step.total() * tenths > 900_000 or step.transfer * tenths < 10 { continue }
        (transfer, water) = (step.transfer * tenths / 10, step.water * tenths / 10)
        step = Step { ..step, transfer, water }
      }

      review = Review(problem.request, Plan { steps })
      check(review, finding.findings(problem, review))
    }
  }
}

// The model: the factor that takes a tube from what its source is meant to be, to what it is.
fn factor_wanted(review: Review, tube: Size) -> Factor {
  step = review.plan.step_for(tube)
  if not review.reading.needs_mending(tube) { return step.factor() }
  review.reading.meant(tube).over(review.reading.meant(step.source))
}

test "advice on a broken limit goes by the factor that the tube ought to have" (ticket: Ticket) {
  for_spoiled_plans(ticket, (review, _) => {
    for breach in review.breaches.filter(it => it.limit != :source_runs_dry) {
      (kit, wanted) = (review.request.kit, factor_wanted(review, breach.tube))
      advice = limits.about_breach(review, breach).advice
      expect advice.contains("more than one tube can do") == not kit.can_reach(wanted)
      if advice.cut_text("factor of ").1 is some(rest) {
        expect [" ", ",", "."].any(it => rest.starts_with("{times(wanted)}{it}"))
      }

      mended_total = review.plan.step_for(breach.tube).transfer * wanted.whole
      fits = mended_total <= review.request.kit.capacity * wanted.part
      if advice.contains("it will fit") { expect fits }
      if advice.contains("Scale down") { expect not fits }
    }
  })
}

// The model: counts up through the pipette's settings, to the first size of a tube's step that the
// equipment allows and that's enough.
fn first_size(plan: Plan, request: Request, tube: Size) -> Step? {
  (kit, step) = (request.kit, plan.step_for(tube))
  var sizes = List<Step>()
  for transfer in kit.pipette_min..=kit.capacity * step.transfer / step.total() {
    if transfer * step.water % step.transfer != 0 { continue }
    size = Step { ..step, transfer, water: transfer * step.water / step.transfer }
    is_in_the_vial = step.source != stock or transfer <= kit.stock_volume
    if is_in_the_vial and (size.water == 0 or size.water >= kit.pipette_min) { sizes.push(size) }
  }

  sizes.get(sizes.partition_point(it => not is_enough_in(plan, request, tube, it.total())))
}

// The plan once she has taken as little from a vessel as leaves the tubes below it enough.
fn having_taken_less(review: Review, source: Size) -> Plan {
  var plan = review.plan
  for tube in review.plan.tubes().reversed() {
    if source == stock or plan.chain_to(plan.step_for(tube).source).has(source) {
      plan.steps[tube - 1] = first_size(plan, review.request, tube) else continue
    }
  }

  plan
}

fn vessel_named(plan: Plan, found: Finding) -> Size {
  plan.tubes().first_where(it => [vessel(it), title(it)].any(name => found.heading.contains(name)))
    else stock
}

fn says_to_scale(found: Finding) -> Bool {
  found.advice.starts_with("Scale") or found.advice.contains("at least")
}

test "she's told to scale a tube if some size of it would do, and only then" (ticket: Ticket) {
  for_resized_plans(ticket, (review, findings) => {
    for found in findings {
      tube = vessel_named(review.plan, found)
      if tube == stock { continue }
      expect says_to_scale(found) == (first_size(review.plan, review.request, tube) is not none)
    }
  })
}

test "she's only told to take less if that leaves every tube enough" (ticket: Ticket) {
  for_resized_plans(ticket, (review, findings) => {
    for found in findings {
      is_told = found.advice.lower_ascii().contains("take less")
      if says_to_scale(found) and not is_told { continue }
      source = vessel_named(review.plan, found)
      lean = having_taken_less(review, source)
      if source == stock {
        expect is_told == (lean.taken_from(stock) <= review.request.kit.stock_volume)
        continue
      }

      is_less = lean.taken_from(source) < review.plan.taken_from(source)
      expect is_told == (is_less and first_size(lean, review.request, source) is not none)
      if not is_told { continue }
      step = lean.step_for(source)
      is_short = not is_enough_in(lean, review.request, source, step.total())
        or step.transfer < review.request.kit.pipette_min
        or 0 < step.water < review.request.kit.pipette_min
      expect found.advice.contains("scale it up") == is_short
      if step.total() > review.request.kit.capacity and not says_to_scale(found) {
        expect found.advice.contains("scale it down")
      }
    }
  })
}

test "a tube of any strength is only to be scaled if its step can be made" (ticket: Ticket) {
  for_spoiled_plans(ticket, (review, findings) => {
    for found in findings {
      if not says_to_scale(found) and not found.advice.contains("scale") { continue }
      tube = vessel_named(review.plan, found)
      needed = volume_advised(review.plan, found)?.1 else 0
      step = review.request.kit.smallest_step(stock, factor_wanted(review, tube), needed)
      expect step is not none
    }
  })
}
