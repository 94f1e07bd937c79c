import ./plan { Plan, Step, max_tubes, microliters }

// Builds a plan from (source, transfer, water), in whole microliters.
pub fn plan_of(steps: [(Int, Int, Int)]) -> Plan {
  Plan {
    steps: steps.map(((source, transfer, water)) => Step {
      source,
      transfer: microliters(transfer),
      water: microliters(water),
    }),
  }
}

// Makes a plan out of generated steps, by pointing each at a vessel that exists.
pub fn any_plan(steps: [Step]) -> Plan {
  count = min(steps.size, max_tubes)
  Plan { steps: List.filled_by(count, i => Step { ..steps[i], source: steps[i].source % (i + 1) }) }
}
