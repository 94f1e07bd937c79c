// The catalog is finite, so these try every problem that the page can set.
import ./factor { one_in }
import ./helpers { working_plan_as_worded }
import ./plan { Step }
import ./progress { Progress, repeats, wins_to_master }
import ./review { Review }
import ./session { Session }
import ./strength { per_microgram }

fn all_problems(skill: Skill, level: Level, minimum: Minimum) -> List<Problem> {
  var rng = random.new(1)
  catalog.recipes(skill, level, minimum).filter_map(recipe => build(recipe, edit rng))
}

// These three write the plan that a learner with one habit would.
fn taking_parts_for_totals(problem: Problem) -> Plan {
  Plan { steps: problem.working_plan.steps.map(step => Step { ..step, water: step.total() }) }
}

fn adding_factors(problem: Problem) -> Plan {
  targets = problem.request.targets
  factor = Int(targets[targets.size - 1].factor.whole)
  first = if targets.size > 1 { Int(targets[0].factor.whole) } else { factor / 2 }
  transfer = if factor > 100 { 1 } else { problem.request.kit.pipette_min }
  var steps: List<Step> = [
    Step { source: 0, transfer, water: transfer * (first - 1) },
    Step { source: 1, transfer, water: transfer * (factor - first - 1) },
  ]

  // If the first tube is a target too, she makes enough of it.
  if targets.size > 1 { steps[0] = problem.working_plan.steps[0] }
  Plan { steps }
}

fn forgetting_transfers(problem: Problem) -> Plan {
  var steps = problem.working_plan.steps
  for i, target in problem.request.targets {
    edit step = steps[steps.size - problem.request.targets.size + i]
    transfer = target.amount * step.transfer / step.total()
    step = Step { ..step, transfer, water: target.amount - transfer }
  }

  Plan { steps }
}

test "every skill, level and minimum has plenty of problems, and each one's own plan is accepted" {
  problems = all_problems(each(Skill.all), each(1..=3), each(Minimum.all))
  expect problems.size >= 30

  // Moving on tries seeds until the targets differ, so there have to be others to find.
  expect Set.of(problems.map(problem => problem.request.targets)).size >= 10
  for problem in problems {
    expect Review(problem.request, problem.working_plan).is_accepted()
    expect not problem.request.targets.is_empty()
    expect problem.request.targets.all(
      target => target.factor.part == 1
        and problem.stock_strength % (target.factor.whole * per_microgram) == 0
    )
  }
}

test "every problem for a pipette has just its minimum, and asks for no less than that" {
  (minimum, tenths) = each(
    (Minimum.two, 20),
    (Minimum.five, 50),
    (Minimum.ten, 100),
    (Minimum.twenty, 200),
    (Minimum.fifty, 500),
    (Minimum.hundred, 1000),
  )

  for problem in all_problems(each(Skill.all), each(1..=3), minimum) {
    expect problem.request.kit.pipette_min == tenths
    expect problem.request.targets.all(target => target.amount >= tenths)
  }
}

test "every problem on parts catches a learner who takes parts for totals" {
  for problem in all_problems(:parts, each(1..=3), each(Minimum.all)) {
    expect Review(problem.request, taking_parts_for_totals(problem)).slips() == [:parts]
  }
}

test "that habit is recognized in any other problem too, and never mistaken for adding" {
  for problem in all_problems(each(Skill.factors, Skill.leftover), each(1..=3), each(Minimum.all)) {
    slips = Review(problem.request, taking_parts_for_totals(problem)).slips()
    expect slips.has(:parts) and not slips.has(:factors)
  }
}

test "one slip in any series is blamed on one tube, and mending that gives every strength" {
  (skill, level) =
    each((Skill.factors, 2), (Skill.leftover, 1), (Skill.leftover, 2), (Skill.leftover, 3))
  for problem in all_problems(skill, level, each(Minimum.all)) {
    for slipped in problem.working_plan.tubes() {
      var steps = problem.working_plan.steps
      steps[slipped - 1].water = steps[slipped - 1].total()
      review = Review(problem.request, Plan { steps })
      expect review.slips() == [:parts]
      blamed = Plan { steps }.tubes().filter(tube => {
        review.outcomes.any(it => it is :misread(found) and found.as_parts.has(tube))
      })

      expect blamed == [slipped]
      steps[blamed[0] - 1].water -= steps[blamed[0] - 1].transfer
      for target in problem.request.targets {
        expect not Plan { steps }.tubes_at(target.factor).is_empty()
      }
    }
  }
}

test "whichever tubes of a working plan slip, mending those that are named makes it work" {
  for problem in all_problems(each(Skill.all), each(1..=3), each(Minimum.all)) {
    tubes = problem.working_plan.tubes()
    for bits in 1..1 << tubes.size {
      var steps = problem.working_plan.steps
      for tube in tubes.filter(it => (bits >> (it - 1)) & 1 == 1) {
        steps[tube - 1].water = steps[tube - 1].total()
      }

      review = Review(problem.request, Plan { steps })
      for tube in tubes {
        if review.outcomes.any(it => it is :misread(found) and found.as_parts.has(tube)) {
          steps[tube - 1].water -= steps[tube - 1].transfer
        }
      }

      expect judge.accepts(problem.request, Plan { steps })
    }
  }
}

test "one plain miss in any series isn't told as a habit and more faults besides" {
  (skill, level) =
    each((Skill.factors, 2), (Skill.leftover, 1), (Skill.leftover, 2), (Skill.leftover, 3))
  for problem in all_problems(skill, level, each(Minimum.all)) {
    for wrong in problem.working_plan.tubes() {
      for extra_parts in [-1, 2, 3, 8] {
        var steps = problem.working_plan.steps
        steps[wrong - 1].water += extra_parts * steps[wrong - 1].transfer
        plan = Plan { steps }

        // Nobody could tell these from a try at another strength, or from a habit that explains
        // all.
        if problem.request.targets.any(
          it => not plan.tubes_at(it.factor).is_empty()
            and plan.tubes_at(it.factor) != problem.working_plan.tubes_at(it.factor)
        ) {
          continue
        }

        review = Review(problem.request, plan)
        if not review.outcomes.any(it => it is :inherited(_) | :missed(_, _) | :unattempted) {
          continue
        }

        expect not review.outcomes.has(:unattempted)
        expect plan.tubes().count(tube => review.reading.needs_mending(tube)) == 1
      }
    }
  }
}

test "every problem on factors needs a second tube, and catches a learner who adds" {
  level = each(1..=3)
  for problem in all_problems(:factors, level, each(Minimum.all)) {
    kit = problem.request.kit
    expect problem.request.targets.any(
      target => target.factor.whole * kit.pipette_min > kit.capacity
    )
    review = Review(problem.request, adding_factors(problem))
    expect review.slips() == [:factors]

    // Below the top level, nothing about the equipment warns her off.
    expect level == 3 or review.breaches.is_empty()
  }
}

test "in any problem that's set as a repeat of adding, she can add within the equipment" {
  var levels = Set<Level>()
  for wins in 0..=wins_to_master {
    for owed in 1..=repeats {
      for choice in [none, some(Skill.factors)] {
        progress = Progress { factors: wins, owed: List.filled(owed, Skill.factors) }
        var session = Session { progress }
        session.make(:move_on(choice, 0))
        expect session.ticket.skill == :factors
        levels.add(session.ticket.level)
      }
    }
  }

  minimum = each(Minimum.all)
  for level in levels {
    for problem in all_problems(:factors, level, minimum) {
      review = Review(problem.request, adding_factors(problem))
      expect review.slips() == [:factors] and review.breaches.is_empty()
    }
  }
}

test "every problem on leftovers catches a learner who makes just the amount asked for" {
  for problem in all_problems(:leftover, each(1..=3), each(Minimum.all)) {
    review = Review(problem.request, forgetting_transfers(problem))
    expect review.slips() == [:leftover] and review.breaches.is_empty()
  }
}

test "a ticket always gives the same problem, and seeds give different ones" {
  requests = List.filled_by(12, seed => {
    Problem(Ticket { skill: :parts, level: 1, seed: u32(seed % 6) }).request
  })

  expect requests[..6] == requests[6..]
  expect Set.of(requests).size >= 5
}

test "no strength that a problem gives has to be rounded, whichever stock the seed picks" {
  for recipe in catalog.recipes(each(Skill.all), each(1..=3), each(Minimum.all)) {
    for stock_strength in stock_strengths(recipe) {
      for count in 0..=recipe.rungs.size {
        shown = notation.strength(micrograms(stock_strength), one_in(recipe.factor_after(count)))
        expect not shown.contains("≈")
      }
    }
  }
}

test "every working plan is accepted when it's typed in from the words that show it" {
  for problem in all_problems(each(Skill.all), each(1..=3), each(Minimum.all)) {
    expect judge.accepts(problem.request, working_plan_as_worded(problem))
  }
}
