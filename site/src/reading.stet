// A plan doesn't say what each tube is for. A reading settles that once, for all the strengths
// together, so that nothing that's said of one strength can contradict what's said of another.
import ./factor { Factor, undiluted }
import ./judge
import ./misreading { Misreading }
import ./plan { Plan, stock }
import ./request { Kit, Request }

// This file says what a reading is. Its parts find one: the habits first, and then the plain
// misses.
part reading/habits, reading/misses

// Takes `tube` as her try at a `strength` that no known habit explains. For it to get there, the
// tube `pivot`, which is that one or one on its way, is meant to be at `aim`. The pivot's own step
// may give that already, once the tubes above it are mended, so an attempt isn't yet a fault.
data Attempt { strength: Factor, tube: Size, pivot: Size, aim: Factor }

// Why an attempt missed its strength.
pub type Miss =
  // The step of `culprit` has to change, for `tube` to have the strength.
  | wrong_step(tube: Size, culprit: Size)
  // The tube only inherits an error from further up, whose mending gives this strength too.
  | inherited(tube: Size)

pub type Reading {
  pub readonly plan: Plan,
  // These are the targets' factors, from strong to weak.
  strengths: List<Factor>,
  // Each of these lands on a strength of its own.
  misreadings: List<Misreading> = [],
  attempts: List<Attempt> = [],
}
  // No step is read in two ways.
  claim every a in @misreadings {
    every b in @misreadings {
      every tube in a.chain {
        if b.chain.has(tube) {
          a.as_parts.has(tube) == b.as_parts.has(tube) and a.added.has(tube) == b.added.has(tube)
        }
      }
    }
  }
  // A miss is never put on a right tube, or on one that a right tube depends on.
  claim every attempt in @attempts {
    every right in @plan.tubes() {
      is_wanted = @strengths.any(it => @plan.factor_of(right).matches(it))
      chain = @plan.chain_to(right)
      is_luck = chain.any(tube => @misreadings.any(it => it.slipped_tubes().has(tube)))
      if is_wanted and not is_luck { not chain.has(attempt.pivot) }
    }
  }

// Takes every step at its word.
pub fn as_written(plan: Plan, request: Request) -> Reading {
  claim every strength: Factor { result.misreading_of(strength) is none }

  factors = Set<Factor>.of(request.targets.map(it => it.factor)).keys()
  Reading { plan, strengths: factors.sorted_by(it => it.approximate()) }
}

// Habits explain as many strengths as they can, and the rest are put down to plain misses.
pub fn likeliest(plan: Plan, request: Request) -> Reading {
  plain = as_written(plan, request)
  with_habits = plain.with_likeliest_habits(request)
  if with_habits.unmade().is_empty() { return with_habits }

  // Habits that leave a strength unexplained may only fit by chance, since a wrong step can line up
  // with slips in right ones. So the plan is also read without them, and one fault beats several.
  rivals = [with_habits.with_misses(request.kit), plain.with_misses(request.kit)]
  rivals.first_where(it => it.fault_count() == 1) else rivals[0]
}

fn Reading.has_slip_in(self, tube: Size) -> Bool {
  @misreadings.any(it => it.slipped_tubes().has(tube))
}

// Whether a tube has a strength that's asked for, and not by the luck of a slip.
fn Reading.is_right(self, tube: Size) -> Bool {
  @strengths.any(it => @plan.factor_of(tube).matches(it))
    and not @plan.chain_to(tube).any(it => @has_slip_in(it))
}

pub fn Reading.right_tubes(self, strength: Factor) -> List<Size> {
  @plan.tubes_at(strength).filter(tube => @is_right(tube))
}

pub fn Reading.misreading_of(self, strength: Factor) -> Misreading? {
  @misreadings.first_where(it => it.expected_at(@plan, it.tube()).matches(strength))
}

// A later attempt can change what an earlier one's source is meant to be. So which kind of miss
// each is gets worked out here, from the finished reading, and isn't stored.
pub fn Reading.miss_of(self, strength: Factor) -> Miss? {
  Attempt { tube, pivot, .. } = try @attempts.first_where(it => it.strength == strength)
  if @needs_mending(pivot) { :wrong_step(tube, pivot) } else { :inherited(tube) }
}

// The strength that she meant a vessel to have.
pub fn Reading.meant(self, vessel: Size) -> Factor {
  if vessel == stock { return undiluted }
  if @misreadings.first_where(it => it.chain.has(vessel)) is some(found) {
    return found.expected_at(@plan, vessel)
  }

  if @attempts.first_where(it => it.pivot == vessel) is some(attempt) { return attempt.aim }
  if @is_right(vessel) { @plan.factor_of(vessel) } else { @reached(vessel) }
}

// The strength that a tube's step gives, if its source is as she meant it.
pub fn Reading.reached(self, tube: Size) -> Factor {
  step = @plan.step_for(tube)
  @meant(step.source).times(step.factor())
}

// Whether a tube's own step fails to give what she meant it to.
pub fn Reading.needs_mending(self, tube: Size) -> Bool {
  @has_slip_in(tube) or @attempts.any(it => it.pivot == tube and not @reached(tube).matches(it.aim))
}

// The factor that a tube's step ought to have, which is its own unless it needs mending.
pub fn Reading.due_factor(self, tube: Size) -> Factor {
  step = @plan.step_for(tube)
  if not @needs_mending(tube) { return step.factor() }
  @meant(tube).in_lowest_terms().over(@meant(step.source).in_lowest_terms())
}

// Counts the steps to mend, and the strengths that no tube was a try at.
fn Reading.fault_count(self) -> Int {
  @plan.tubes().count(tube => @needs_mending(tube)) + @unmade().size
}

fn Reading.is_accounted_for(self, strength: Factor) -> Bool {
  not @right_tubes(strength).is_empty()
    or @misreading_of(strength) is not none
    or @attempts.any(it => it.strength == strength)
}

fn Reading.unmade(self) -> List<Factor> { @strengths.filter(it => not @is_accounted_for(it)) }

// Whether a tube is still free to be taken as a try at a strength. One that leads to a right tube
// isn't, since changing it would ruin that one.
fn Reading.is_spare(self, tube: Size) -> Bool {
  meant = @meant(tube)
  not @misreadings.any(it => it.chain.has(tube))
    and not @attempts.any(it => it.pivot == tube)
    and not @plan.tubes().any(it => @is_right(it) and @plan.chain_to(it).has(tube))
    and not @strengths.any(strength => meant.matches(strength) and @is_accounted_for(strength))
}

fn Reading.spare_tubes(self) -> List<Size> { @plan.tubes().filter(tube => @is_spare(tube)) }
