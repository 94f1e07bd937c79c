// A plan doesn't say what each tube is for. A reading settles that once, for all the strengths
// together, so that nothing that's said of one strength can contradict what's said of another.
import ./factor { Factor, undiluted }
import ./judge
import ./misreading { Misreading }
import ./plan { Plan, stock }
import ./request { Kit, Request }

// `tube` was her try at `strength`, and no known habit explains why it missed. `culprit` is
// where its chain went astray, and `aim` is the strength that the culprit ought to have.
pub data Miss { strength: Factor, tube: Size, culprit: Size, aim: Factor }

pub type Reading {
  pub readonly plan: Plan,
  // These are the targets' factors, from strong to weak.
  strengths: List<Factor>,
  // Each of these lands on a strength of its own.
  misreadings: List<Misreading> = [],
  misses: List<Miss> = [],
}
  // No step is read in two ways.
  claim every a in @misreadings {
    every b in @misreadings {
      every tube in a.chain {
        if b.chain.has(tube) {
          a.as_parts.has(tube) == b.as_parts.has(tube) and a.added.has(tube) == b.added.has(tube)
        }
      }
    }
  }
  // A miss is never put on a right tube, or on one that a right tube depends on.
  claim every miss in @misses {
    every right in @plan.tubes() {
      is_wanted = @strengths.any(it => @plan.factor_of(right).matches(it))
      chain = @plan.chain_to(right)
      is_luck = chain.any(tube => @misreadings.any(it => it.slipped_tubes().has(tube)))
      if is_wanted and not is_luck { not chain.has(miss.culprit) }
    }
  }

// Takes every step at its word.
pub fn as_written(plan: Plan, request: Request) -> Reading {
  claim every strength: Factor { result.misreading_of(strength) is none }

  factors = Set<Factor>.of(request.targets.map(it => it.factor)).keys()
  Reading { plan, strengths: factors.sorted_by(it => it.approximate()) }
}

// The reading that gives the most strengths a tube.
pub fn likeliest(plan: Plan, request: Request) -> Reading {
  plain = as_written(plan, request)
  var readings: List<Reading> = [plain]
  for strength in plain.strengths {
    explanations = explanations_of(plan, request, strength)
    readings += readings.flat_map(reading => explanations.filter_map(it => reading.along_with(it)))
  }

  readings.retain(it => it.costs_nothing(plain))
  best = readings.find_min_by(it => it.rank(request)) else panic("the plain reading costs nothing")
  (chosen, missed) = (readings[best].with_misses(request.kit), plain.with_misses(request.kit))

  // A wrong step can line up with slips in right ones by chance. So slips that leave some strength
  // unexplained give way to a single miss that explains it all.
  is_partial = not readings[best].unmade().is_empty()
  if is_partial and missed.fault_count() == 1 and chosen.fault_count() > 1 {
    missed
  } else {
    chosen
  }
}

// A lone strength has no others to tell its explanations apart, so it takes the likeliest habit.
fn explanations_of(plan: Plan, request: Request, strength: Factor) -> List<Misreading> {
  latest_first = plan.tubes().reversed()
  if request.targets.size > 1 { return misreading.all_fitting(plan, latest_first, strength) }
  found = misreading.explain(plan, latest_first, strength, candidate => {
    works_once_mended(plan, request, [candidate])
  })

  if found is some(habit) { [habit] } else { [] }
}

// Whether the plan would be accepted, with the water as the total wherever she's said to have meant
// that. Her amounts were worked out for the totals that she meant, so they can show where she
// slipped.
fn works_once_mended(plan: Plan, request: Request, misreadings: [Misreading]) -> Bool {
  var steps = plan.steps
  for i, edit step in steps {
    if misreadings.any(it => it.as_parts.has(i + 1)) { step.water -= step.transfer }
  }

  judge.accepts(request, Plan { steps })
}

// Returns none if that would read a step in two ways, or take a tube twice.
fn Reading.along_with(self, found: Misreading) -> Reading? {
  if @misreadings.any(it => it.tube() == found.tube() or not it.agrees_with(found)) { return none }
  Reading { plan: @plan, strengths: @strengths, misreadings: @misreadings + [found] }
}

// A reading mustn't lose a strength that she made. And small factors often add up by chance, so
// adding mustn't use up a tube that could be her try at another strength.
fn Reading.costs_nothing(self, plain: Reading) -> Bool {
  @unmade().all(strength => not plain.is_accounted_for(strength))
    and (not @has_adding() or @tubes_lacking() <= plain.tubes_lacking())
}

// The lowest is best. A tie goes to parts before adding, then to fewer tubes, then to those whose
// mending makes the plan work, then to later ones.
fn Reading.rank(self, request: Request) -> (Size, Bool, Size, Bool, List<Int>) {
  slipped = @plan.tubes().filter(tube => @has_slip_in(tube))
  still_fails = not works_once_mended(@plan, request, @misreadings)
  (@unmade().size, @has_adding(), slipped.size, still_fails, slipped.reversed().map(tube => -tube))
}

fn Reading.has_adding(self) -> Bool { @misreadings.any(it => not it.added.is_empty()) }

fn Reading.has_slip_in(self, tube: Size) -> Bool {
  @misreadings.any(it => it.slipped_tubes().has(tube))
}

// Whether a tube has a strength that's asked for, and not by the luck of a slip.
fn Reading.is_right(self, tube: Size) -> Bool {
  @strengths.any(it => @plan.factor_of(tube).matches(it))
    and not @plan.chain_to(tube).any(it => @has_slip_in(it))
}

pub fn Reading.right_tubes(self, strength: Factor) -> List<Size> {
  @plan.tubes_at(strength).filter(tube => @is_right(tube))
}

pub fn Reading.misreading_of(self, strength: Factor) -> Misreading? {
  @misreadings.first_where(it => it.expected_at(@plan, it.tube()).matches(strength))
}

pub fn Reading.miss_of(self, strength: Factor) -> Miss? {
  @misses.first_where(it => it.strength == strength)
}

// The strength that she meant a vessel to have.
pub fn Reading.meant(self, vessel: Size) -> Factor {
  if vessel == stock { return undiluted }
  if @misreadings.first_where(it => it.chain.has(vessel)) is some(found) {
    return found.expected_at(@plan, vessel)
  }

  if @misses.first_where(it => it.culprit == vessel) is some(miss) { return miss.aim }
  if @is_right(vessel) { @plan.factor_of(vessel) } else { @reached(vessel) }
}

// The strength that a tube's step gives, if its source is as she meant it.
pub fn Reading.reached(self, tube: Size) -> Factor {
  step = @plan.step_for(tube)
  @meant(step.source).times(step.factor())
}

// Whether a tube's own step fails to give what she meant it to.
pub fn Reading.needs_mending(self, tube: Size) -> Bool {
  @has_slip_in(tube) or @misses.any(it => it.culprit == tube and not @reached(tube).matches(it.aim))
}

// The factor that a tube's step ought to have, which is its own unless it needs mending.
pub fn Reading.due_factor(self, tube: Size) -> Factor {
  step = @plan.step_for(tube)
  if not @needs_mending(tube) { return step.factor() }
  @meant(tube).in_lowest_terms().over(@meant(step.source).in_lowest_terms())
}

// Counts the steps to mend, and the strengths that no tube was a try at.
fn Reading.fault_count(self) -> Int {
  @plan.tubes().count(tube => @needs_mending(tube)) + @unmade().size
}

fn Reading.is_accounted_for(self, strength: Factor) -> Bool {
  not @right_tubes(strength).is_empty()
    or @misreading_of(strength) is not none
    or @miss_of(strength) is not none
}

fn Reading.unmade(self) -> List<Factor> { @strengths.filter(it => not @is_accounted_for(it)) }

// Whether a tube is still free to be taken as a try at a strength. One that leads to a right tube
// isn't, since changing it would ruin that one.
fn Reading.is_spare(self, tube: Size) -> Bool {
  meant = @meant(tube)
  not @misreadings.any(it => it.chain.has(tube))
    and not @misses.any(it => it.culprit == tube)
    and not @plan.tubes().any(it => @is_right(it) and @plan.chain_to(it).has(tube))
    and not @strengths.any(strength => meant.matches(strength) and @is_accounted_for(strength))
}

fn Reading.spare_tubes(self) -> List<Size> { @plan.tubes().filter(tube => @is_spare(tube)) }

fn Reading.tubes_lacking(self) -> Int { max(@unmade().size - @spare_tubes().size, 0) }

// Puts the strengths that have no tube down to plain misses. One is likelier than several.
fn Reading.with_misses(self, kit: Kit) -> Reading {
  paired = @with_paired_misses(kit)
  single = @with_one_wrong_step(kit) else return paired
  if single.fault_count() < paired.fault_count() { single } else { paired }
}

// A ladder ends with what it was built for, so this pairs the last spare tubes with the strengths
// that have no tube, both from strong to weak.
fn Reading.with_paired_misses(self, kit: Kit) -> Reading {
  unmade = @unmade()
  tries = @spare_tubes().last_items(unmade.size).sorted_by(tube => @meant(tube).approximate())
  var reading = self
  for i, tube in tries { reading.add(reading.miss_by(tube, unmade[i], kit)) }
  reading
}

// Takes a tube as her try at a strength.
fn Reading.miss_by(self, tube: Size, strength: Factor, kit: Kit) -> Miss {
  chain = @plan.chain_to(tube)
  if chain.last_where(it => @meant(it).matches(strength)) is some(heir) {
    return Miss { strength, tube: heir, culprit: heir, aim: strength }
  }

  // Water can't be taken out again, so a chain is lost at the first tube that's too weak. If no
  // step there would suit the tubes after it, it has to make the strength itself.
  culprit = chain.first_where(it => @meant(it).is_weaker_than(strength)) else tube
  Miss { strength, tube, culprit, aim: @aim_for(culprit, tube, strength, kit) else strength }
}

// What `culprit` has to be, for the steps from there to `tube` to end at `strength`. Returns none
// if no dilution that the equipment can make would give that.
fn Reading.aim_for(self, culprit: Size, tube: Size, strength: Factor, kit: Kit) -> Factor? {
  var aim = strength
  for later in @plan.chain_to(tube) {
    if later > culprit { aim = aim.over(@plan.step_for(later).factor()) }
  }

  step = aim.over(@meant(@plan.step_for(culprit).source))
  if step.is_weaker_than(undiluted) and kit.can_make(step) { aim.in_lowest_terms() } else { none }
}

// Finds the latest step whose mending would give every strength a tube, and every tube a use.
fn Reading.with_one_wrong_step(self, kit: Kit) -> Reading? {
  spare = @spare_tubes().reversed()
  strength = try @unmade().first()
  for culprit in spare {
    for tube in spare.filter(it => @plan.chain_to(it).has(culprit)) {
      aim = @aim_for(culprit, tube, strength, kit) else continue
      var reading = self
      reading.add(Miss { strength, tube, culprit, aim })
      for other in reading.unmade() {
        heir = spare.first_where(it => reading.meant(it).matches(other)) else break
        reading.add(Miss { strength: other, tube: heir, culprit: heir, aim: other })
      }

      has_idle_tube = reading.spare_tubes().any(it => @plan.taken_from(it) == 0)
      if reading.unmade().is_empty() and not has_idle_tube { return reading }
    }
  }

  none
}

// Does nothing if the miss would take a tube that isn't spare.
fn Reading.add(edit self, miss: Miss) {
  if @is_spare(miss.tube) and @is_spare(miss.culprit) { @misses.push(miss) }
}
