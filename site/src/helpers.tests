import ./factor { one_in }
import ./plan { Plan, Step, max_tubes, microliters }
import ./request { Kit, Request, Target }

// Builds a plan from (source, transfer, water), in whole microliters.
pub fn plan_of(steps: [(Int, Int, Int)]) -> Plan {
  Plan {
    steps: steps.map(((source, transfer, water)) => Step {
      source,
      transfer: microliters(transfer),
      water: microliters(water),
    }),
  }
}

// Makes a plan out of generated steps, by pointing each at a vessel that exists.
pub fn any_plan(steps: [Step]) -> Plan {
  count = min(steps.size, max_tubes)
  Plan { steps: List.filled_by(count, i => Step { ..steps[i], source: steps[i].source % (i + 1) }) }
}

// A request for (factor, amount) pairs, with 100 µL of stock, a 20 µL pipette and 500 µL tubes.
pub fn request_for(targets: [(Int, Int)]) -> Request {
  Request {
    kit: Kit { stock_volume: 1000, pipette_min: 200, capacity: 5000 },
    targets: targets.map(((factor, amount)) => Target {
      factor: one_in(factor),
      amount: microliters(amount),
    }),
  }
}
