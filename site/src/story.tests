// A report has to tell one story, whatever the plan. These tests read back its words, flags and
// ledger for many plans, and hold them against each other and against a plain model.
import random
import ./factor { Factor, undiluted }
import ./findings/finding { Finding }
import ./generators { branching_job, some_jobs, spoiled }
import ./helpers { plan_of }
import ./ledger
import ./notation { equals, ratio, times, title, vessel }
import ./plan { Plan, Step, max_tubes, max_volume, stock }
import ./problem { Problem, Ticket }
import ./review { Review }
import ./skill { Skill }

data Report { problem: Problem, review: Review, findings: List<Finding> }

fn Report.new(problem: Problem, plan: Plan) -> Report {
  review = Review(problem.request, plan)
  Report { problem, review, findings: finding.findings(problem, review) }
}

fn Report.headed(self, words: Str) -> List<Finding> {
  @findings.filter(it => it.heading.contains(words))
}

// The tubes that are charged with parts for the total, once for each time that they're named.
fn Report.named_as_parts(self) -> List<Size> {
  @headed("Parts confused")
    .flat_map(found => {
      names = found.heading + (found.detail.cut_text("The same happened").1 else "")
      @review.plan.tubes().filter(tube => names.contains(vessel(tube)))
    })
    .sorted()
}

// A sum names only its first tube, so the others are taken from the review.
fn Report.named_as_added(self) -> List<Size> {
  added = @review.plan.tubes().filter(tube => {
    @review.outcomes.any(it => it is :misread(found) and found.added.has(tube))
  })

  expect added.size == @headed("Factors added").sum(it => it.detail.count(" + "))
  added
}

// The strength that a tube would have had, if the mistakes that are named had been sound.
fn Report.as_misread(self, tube: Size) -> Factor {
  if tube == stock { return undiluted }
  step = @review.plan.step_for(tube)
  whole = if @named_as_parts().has(tube) { step.water } else { step.total() }
  (above, seen) = (@as_misread(step.source), Factor { whole, part: step.transfer })
  if @named_as_added().has(tube) { above.plus(seen) } else { above.times(seen) }
}

fn Report.misses_in(self, tube: Size) -> List<Finding> {
  @headed(title(tube)).filter(it => it.heading.contains(" for "))
}

// Each strength that some part of the page takes a tube to have been meant for.
fn Report.meanings(self, tube: Size) -> Set<Text> {
  var meanings = Set<Text>()
  if ledger.entries(@problem, @review).get(tube)?.expected is some(expected) {
    expect expected == ratio(@as_misread(tube)) and expected != ratio(@review.plan.factor_of(tube))
    meanings.add(expected)
  }

  is_called_right = @review.finished_tubes().has(tube)
    or not @headed("Too little in {vessel(tube)}").is_empty()
    or @findings.any(it => it.detail.starts_with("{title(tube)} has the right strength"))
  if is_called_right { meanings.add(ratio(@review.plan.factor_of(tube))) }
  for target in @review.request.targets {
    wanted = target.factor
    for miss in @misses_in(tube) {
      if not miss.heading.ends_with(" for {@problem.strength_at(wanted)}") { continue }

      // A tube that only leads to the strength is given one of its own.
      own = miss.detail.cut_text("{vessel(tube)} has to be ").1?.strip_suffix(".")
      meanings.add(own else ratio(wanted))
    }
  }

  is_on_the_way = @review.outcomes.any(it => it is :misread(found) and found.chain.has(tube))
  if is_called_right or is_on_the_way { meanings.add(ratio(@as_misread(tube))) }
  meanings
}

// Mending the tubes that the advice names has to give `tube` a strength that's asked for, and none
// of them may be a tube whose step is called right.
fn Report.expect_strength_to_follow(self, tube: Size, advice: Str) {
  var factor = undiluted
  for link in @review.plan.chain_to(tube) {
    if advice.contains(vessel(link)) {
      expect @headed("{title(link)} inherits").is_empty()
      factor = @review.reading.meant(link)
    } else {
      factor = factor.times(@review.plan.step_for(link).factor())
    }
  }

  expect @review.request.targets.any(target => factor.matches(target.factor))
}

fn Report.expect_one_story(self) {
  plan = @review.plan
  for tube in plan.tubes() {
    expect @named_as_parts().count(it => it == tube) <= 1
    expect @meanings(tube).size <= 1

    // Advice on a step starts from what its source is said to be meant for.
    for miss in @misses_in(tube) {
      for start in @meanings(plan.step_for(tube).source) {
        expect miss.advice.starts_with(
          "From {if start == "1 in 1" { "full strength" } else { start }},"
        )
      }
    }

    for heir in @headed("{title(tube)} inherits") {
      expect plan.chain_to(plan.step_for(tube).source).any(it => @review.faulty_tubes().has(it))
      @expect_strength_to_follow(tube, heir.advice)
    }

    is_named = (@named_as_parts() + @named_as_added()).has(tube)
      or not @misses_in(tube).is_empty()
      or not @headed("Too little in {vessel(tube)}").is_empty()
      or @findings.any(it => it.detail.starts_with("{title(tube)} has the right strength"))
      or @review.breaches.any(it => it.tube == tube)
    expect @review.faulty_tubes().has(tube) == is_named
  }

  // Each strength that she added her way to is given a step of its own.
  for i, target in @review.request.targets {
    if @review.outcomes[i] is :misread(found) and found.added.has(found.tube()) {
      step = "to make is {times(target.factor)} ÷"
      expect @headed("Factors added").any(it => it.advice.contains(step))
    }
  }

  expect @review.slips() == Skill.all.filter(skill => not @headed(heading_for(skill)).is_empty())
}

// Changing a tube changes all that are made from it, so no miss may lie on the way to a right one.
fn Report.expect_right_tubes_to_be_left_alone(self) {
  (plan, slipped) = (@review.plan, @named_as_parts() + @named_as_added())
  for tube in plan.tubes() {
    chain = plan.chain_to(tube)
    is_wanted = @review.request.targets.any(it => plan.factor_of(tube).matches(it.factor))
    if is_wanted and not chain.any(it => slipped.has(it)) {
      expect chain.flat_map(it => @misses_in(it)) == []
    }
  }
}

fn Report.expect_only_flagged_tubes_to_be_mended(self) {
  for found in @findings {
    named = found.advice.cut_text("Mend ").1 else continue
    tubes = @review.plan.tubes().filter(tube => named.contains(vessel(tube)))
    expect not tubes.is_empty() and tubes.all(tube => @review.faulty_tubes().has(tube))
  }
}

table heading_for(skill: Skill) -> Str {
  :parts    => "Parts confused"
  :factors  => "Factors added"
  :leftover => "Liquid forgotten"
}

// The model: whether every strength has a tube, with the water as the total in `as_parts`.
fn gives_every_strength(problem: Problem, plan: Plan, as_parts: [Size]) -> Bool {
  var fractions: List<(i128, i128)> = [(1, 1)]
  for i, step in plan.steps {
    if as_parts.has(i + 1) and step.water <= step.transfer { return false }
    total = if as_parts.has(i + 1) { step.water } else { step.water + step.transfer }
    (whole, part) = fractions[step.source]
    fractions.push((whole * total, part * step.transfer))
  }

  problem.request.targets.all(
    target => fractions.any(it => it.0 * target.factor.part == it.1 * target.factor.whole)
  )
}

fn Report.is_mended_by(self, as_parts: [Size]) -> Bool {
  var steps = @review.plan.steps
  for tube in as_parts { steps[tube - 1].water -= steps[tube - 1].transfer }
  Review(@problem.request, Plan { steps }).is_accepted()
}

// If parts for totals accounts for every strength, that's all that's said about strength.
fn Report.expect_whole_reading(self) {
  tubes = @review.plan.tubes()
  choices = List.filled_by(1 << tubes.size, bits => tubes.filter(it => (bits >> (it - 1)) & 1 == 1))
  fitting = choices.filter(choice => gives_every_strength(@problem, @review.plan, choice))

  // Of the choices with the fewest tubes, this is the latest that would mend the plan, if any
  // would.
  best = fitting.reversed().min_by(choice => (choice.size, not @is_mended_by(choice))) else return
  expect @named_as_parts() == best
  for words in ["Factors added", " too weak ", " too strong ", "inherits", "No tube"] {
    expect @headed(words).is_empty()
  }
}

fn check(problem: Problem, plan: Plan) {
  report = Report(problem, plan)
  report.expect_one_story()
  report.expect_right_tubes_to_be_left_alone()
  report.expect_only_flagged_tubes_to_be_mended()
  if problem.request.targets.size > 1 { report.expect_whole_reading() }
}

test "a spoiled plan for any problem gets one story" (ticket: Ticket) {
  problem = Problem(ticket)
  var rng = random.new(ticket.seed)
  for _ in 0..30 { check(problem, spoiled(problem.working_plan, edit rng)) }
}

test "so does every small plan for strengths that are easily hit by luck" {
  // 1 in 3, 6 and 12.
  problem = Problem(Ticket { skill: :leftover, level: 2, seed: 185 })
  sources = [0, each(0..=1), each(0..=2)]
  factors = [1, 2, 3, 4, 6, 7, 13]
  for a in factors {
    for b in factors {
      for c in factors {
        steps = List.filled_by(3, i => Step {
          source: sources[i],
          transfer: 200,
          water: 200 * ([a, b, c][i] - 1),
        })

        check(problem, Plan { steps })
      }
    }
  }
}

test "so does every small plan for one strength" {
  // 1 in 12.
  problem = Problem(Ticket { skill: :parts, level: 2, seed: 8 })
  for a in 1..=9 {
    for b in 1..=9 {
      for c in 1..=9 {
        check(problem, plan_of([
          (0, 20, 20 * (a - 1)),
          (1, 20, 20 * (b - 1)),
          (2, 20, 20 * (c - 1)),
        ]))
      }
    }
  }
}

test "so does a full rack of the largest volumes" {
  problem = Problem(Ticket { skill: :leftover, level: 3, seed: 3 })
  (transfer, water) = (each(1, max_volume / 3, max_volume - 1), max_volume)
  check(problem, Plan {
    steps: List.filled_by(max_tubes, i => Step { source: i, transfer, water }),
  })
}

test "so does a spoiled plan for any job" (seed: u32) {
  var rng = random.new(seed)
  for problem in some_jobs(seed) {
    for _ in 0..5 { check(problem, spoiled(problem.working_plan, edit rng)) }
  }
}

test "so does a plan that branches, with some tubes wrong or left off" (seed: u32) {
  var rng = random.new(seed)
  for _ in 0..20 {
    problem = branching_job(edit rng)
    var steps = problem.working_plan.first(rng.between(2, 2 * max_tubes)).steps
    for edit step in steps {
      if rng.chance(0.3) {
        step.water = step.transfer * [1, 2, 3, 5, 10, 40][rng.below(6)]
      }
    }

    check(problem, Plan { steps })
  }
}

// Spoils one step of the working plan. Unless a habit accounts for every strength, that has to be
// told as one miss, with a factor that gives them all.
fn expect_one_miss(problem: Problem, wrong: Size, water: Int) {
  (working, targets) = (problem.working_plan, problem.request.targets)
  var steps = working.steps
  steps[wrong - 1].water = min(water, max_volume)
  plan = Plan { steps }

  // A tube that has a strength by chance can't be told from one that was meant to.
  spoiled_tubes = plan.tubes().filter(tube => plan.chain_to(tube).has(wrong))
  if targets.any(it => plan.tubes_at(it.factor).any(tube => spoiled_tubes.has(tube))) { return }
  check(problem, plan)
  report = Report(problem, plan)
  if report.review.outcomes.all(it => it is not :missed(_, _) and it is not :unattempted) { return }
  for words in ["Parts confused", "Factors added", "No tube"] { expect report.headed(words) == [] }
  blamed = plan.tubes().flat_map(tube => report.misses_in(tube).map(miss => (tube, miss.advice)))
  expect blamed.size == 1
  (tube, advice) = blamed[0]
  mended = report.review.reading.meant(tube).over(plan.factor_of(plan.step_for(tube).source))
  expect advice.contains("is {times(mended)}.") or advice.contains(" {equals(mended)}.")
  var factors: List<Factor> = [undiluted]
  for i, step in steps {
    factors.push(factors[step.source].times(if i + 1 == tube { mended } else { step.factor() }))
  }

  expect targets.all(target => factors.any(it => it.matches(target.factor)))
}

test "one wrong step is told as one miss, whatever the plan's shape" (ticket: Ticket) {
  var rng = random.new(ticket.seed)
  for problem in [Problem(ticket), branching_job(edit rng), branching_job(edit rng)] {
    for i, step in problem.working_plan.steps {
      for water in [rng.below(12) * step.transfer, 10 * step.water, step.water + 10] {
        expect_one_miss(problem, i + 1, water)
      }
    }
  }
}
