// Places the plain misses: for each strength that no habit explains, which tube was her try at it,
// and which step has to change.
part of reading

// There are two ways to place them. Pairing is the usual one, and gives way to a single wrong step
// only if that makes for fewer faults.
fn Reading.with_misses(self, kit: Kit) -> Reading {
  paired = @with_paired_attempts(kit)
  single = @with_one_wrong_step(kit) else return paired
  if single.fault_count() < paired.fault_count() { single } else { paired }
}

// A ladder ends with what it was built for, so this pairs the last spare tubes with the strengths
// that have no tube, both from strong to weak.
fn Reading.with_paired_attempts(self, kit: Kit) -> Reading {
  unmade = @unmade()
  tries = @spare_tubes().last_items(unmade.size).sorted_by(tube => @meant(tube).approximate())
  var reading = self
  for i, tube in tries {
    // If the attempt is refused, she's told that no tube makes this strength.
    _ = reading.add_if_spare(reading.attempt_by(tube, unmade[i], kit))
  }

  reading
}

// Takes a tube as her try at a strength.
fn Reading.attempt_by(self, tube: Size, strength: Factor, kit: Kit) -> Attempt {
  chain = @plan.chain_to(tube)
  if chain.last_where(it => @meant(it).matches(strength)) is some(heir) {
    return attempt_by_heir(heir, strength)
  }

  // Water can't be taken out again, so a chain is lost at the first tube that's too weak. If no
  // step there would suit the tubes after it, it has to make the strength itself.
  pivot = chain.first_where(it => @meant(it).is_weaker_than(strength)) else tube
  Attempt { strength, tube, pivot, aim: @aim_for(pivot, tube, strength, kit) else strength }
}

// An heir is a tube whose own step gives the strength, once the tubes above it are mended.
fn attempt_by_heir(heir: Size, strength: Factor) -> Attempt {
  Attempt { strength, tube: heir, pivot: heir, aim: strength }
}

// What `pivot` has to be, for the steps from there to `tube` to end at `strength`. Returns none if
// no dilution that the equipment can make would give that.
fn Reading.aim_for(self, pivot: Size, tube: Size, strength: Factor, kit: Kit) -> Factor? {
  var aim = strength
  for later in @plan.chain_to(tube) {
    if later > pivot { aim = aim.over(@plan.step_for(later).factor()) }
  }

  step = aim.over(@meant(@plan.step_for(pivot).source))
  if step.is_weaker_than(undiluted) and kit.can_make(step) { aim.in_lowest_terms() } else { none }
}

// Finds the latest step whose mending would give every strength a tube, and every tube a use.
fn Reading.with_one_wrong_step(self, kit: Kit) -> Reading? {
  spare = @spare_tubes().reversed()
  strength = try @unmade().first()
  for pivot in spare {
    for tube in spare.filter(it => @plan.chain_to(it).has(pivot)) {
      aim = @aim_for(pivot, tube, strength, kit) else continue
      reading = @with_all_following(Attempt { strength, tube, pivot, aim }, spare) else continue
      has_idle_tube = reading.spare_tubes().any(it => @plan.taken_from(it) == 0)
      if not has_idle_tube { return reading }
    }
  }

  none
}

// Adds an attempt, and an heir from among `spare` for each strength that's left. Returns none if
// some strength has no heir.
fn Reading.with_all_following(self, first: Attempt, spare: [Size]) -> Reading? {
  var reading = self
  if not reading.add_if_spare(first) { return none }
  for strength in reading.unmade() {
    heir = try spare.first_where(it => reading.meant(it).matches(strength))
    if not reading.add_if_spare(attempt_by_heir(heir, strength)) { return none }
  }

  reading
}

// This is the only way that an attempt gets in, and it keeps two rules. No tube is taken as a try
// at two strengths, and no miss is put on a tube that a right tube depends on, as Reading claims.
// Returns false for an attempt that would break either.
fn Reading.add_if_spare(edit self, attempt: Attempt) -> Bool {
  if not @is_spare(attempt.tube) or not @is_spare(attempt.pivot) { return false }
  @attempts.push(attempt)
  true
}
