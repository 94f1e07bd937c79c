// Places the plain misses: for each strength that no habit explains, which tube was her try at it,
// and which step has to change. There are two ways to do that, and the one with fewer faults wins.
part of reading

fn Reading.with_misses(self, kit: Kit) -> Reading {
  paired = @with_paired_misses(kit)
  single = @with_one_wrong_step(kit) else return paired
  if single.fault_count() < paired.fault_count() { single } else { paired }
}

// A ladder ends with what it was built for, so this pairs the last spare tubes with the strengths
// that have no tube, both from strong to weak.
fn Reading.with_paired_misses(self, kit: Kit) -> Reading {
  unmade = @unmade()
  tries = @spare_tubes().last_items(unmade.size).sorted_by(tube => @meant(tube).approximate())
  var reading = self
  for i, tube in tries { reading.add(reading.miss_by(tube, unmade[i], kit)) }
  reading
}

// Takes a tube as her try at a strength.
fn Reading.miss_by(self, tube: Size, strength: Factor, kit: Kit) -> Miss {
  chain = @plan.chain_to(tube)
  if chain.last_where(it => @meant(it).matches(strength)) is some(heir) {
    return Miss { strength, tube: heir, culprit: heir, aim: strength }
  }

  // Water can't be taken out again, so a chain is lost at the first tube that's too weak. If no
  // step there would suit the tubes after it, it has to make the strength itself.
  culprit = chain.first_where(it => @meant(it).is_weaker_than(strength)) else tube
  Miss { strength, tube, culprit, aim: @aim_for(culprit, tube, strength, kit) else strength }
}

// What `culprit` has to be, for the steps from there to `tube` to end at `strength`. Returns none
// if no dilution that the equipment can make would give that.
fn Reading.aim_for(self, culprit: Size, tube: Size, strength: Factor, kit: Kit) -> Factor? {
  var aim = strength
  for later in @plan.chain_to(tube) {
    if later > culprit { aim = aim.over(@plan.step_for(later).factor()) }
  }

  step = aim.over(@meant(@plan.step_for(culprit).source))
  if step.is_weaker_than(undiluted) and kit.can_make(step) { aim.in_lowest_terms() } else { none }
}

// Finds the latest step whose mending would give every strength a tube, and every tube a use.
fn Reading.with_one_wrong_step(self, kit: Kit) -> Reading? {
  spare = @spare_tubes().reversed()
  strength = try @unmade().first()
  for culprit in spare {
    for tube in spare.filter(it => @plan.chain_to(it).has(culprit)) {
      aim = @aim_for(culprit, tube, strength, kit) else continue
      var reading = self
      reading.add(Miss { strength, tube, culprit, aim })
      for other in reading.unmade() {
        heir = spare.first_where(it => reading.meant(it).matches(other)) else break
        reading.add(Miss { strength: other, tube: heir, culprit: heir, aim: other })
      }

      has_idle_tube = reading.spare_tubes().any(it => @plan.taken_from(it) == 0)
      if reading.unmade().is_empty() and not has_idle_tube { return reading }
    }
  }

  none
}

// Does nothing if the miss would take a tube that isn't spare.
fn Reading.add(edit self, miss: Miss) {
  if @is_spare(miss.tube) and @is_spare(miss.culprit) { @misses.push(miss) }
}
