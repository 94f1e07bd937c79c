// Chooses among the habits that would explain a plan's strengths.
part of reading

// Adds to a plain reading the habits that give the most strengths a tube, which may be none.
fn Reading.with_likeliest_habits(self, request: Request) -> Reading {
  var readings: List<Reading> = [self]
  for strength in @strengths {
    explanations = explanations_of(@plan, request, strength)
    readings += readings.flat_map(reading => explanations.filter_map(it => reading.along_with(it)))
  }

  readings.retain(it => it.costs_nothing(self))
  readings.min_by(it => it.rank(request)) else panic("the plain reading costs nothing")
}

// A lone strength has no others to tell its explanations apart, so it takes the likeliest habit.
fn explanations_of(plan: Plan, request: Request, strength: Factor) -> List<Misreading> {
  latest_first = plan.tubes().reversed()
  if request.targets.size > 1 { return misreading.all_fitting(plan, latest_first, strength) }
  found = misreading.explain(plan, latest_first, strength, candidate => {
    works_once_mended(plan, request, [candidate])
  })

  if found is some(habit) { [habit] } else { [] }
}

// Whether the plan would be accepted, with the water as the total wherever she's said to have meant
// that. Her amounts were worked out for the totals that she meant, so they can show where she
// slipped.
fn works_once_mended(plan: Plan, request: Request, misreadings: [Misreading]) -> Bool {
  var steps = plan.steps
  for i, edit step in steps {
    if misreadings.any(it => it.as_parts.has(i + 1)) { step.water -= step.transfer }
  }

  judge.accepts(request, Plan { steps })
}

// Returns none if that would read a step in two ways, or take a tube twice.
fn Reading.along_with(self, found: Misreading) -> Reading? {
  if @misreadings.any(it => it.tube() == found.tube() or not it.agrees_with(found)) { return none }
  Reading { plan: @plan, strengths: @strengths, misreadings: @misreadings + [found] }
}

// A reading mustn't lose a strength that she made. And small factors often add up by chance, so
// adding mustn't use up a tube that could be her try at another strength.
fn Reading.costs_nothing(self, plain: Reading) -> Bool {
  @unmade().all(strength => not plain.is_accounted_for(strength))
    and (not @has_adding() or @tubes_lacking() <= plain.tubes_lacking())
}

// The lowest is best. A tie goes to parts before adding, then to fewer tubes, then to those whose
// mending makes the plan work, then to later ones.
fn Reading.rank(self, request: Request) -> (Size, Bool, Size, Bool, List<Int>) {
  slipped = @plan.tubes().filter(tube => @has_slip_in(tube))
  still_fails = not works_once_mended(@plan, request, @misreadings)
  (@unmade().size, @has_adding(), slipped.size, still_fails, slipped.reversed().map(tube => -tube))
}

fn Reading.has_adding(self) -> Bool { @misreadings.any(it => not it.added.is_empty()) }

fn Reading.tubes_lacking(self) -> Int { max(@unmade().size - @spare_tubes().size, 0) }
