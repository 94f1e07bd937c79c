import ./factor { one_in }
import ./figures { Figures, TypedStrength, TypedTarget }
import ./plan { Plan, Step, max_tubes, microliters }
import ./request { Kit, Request, Target }
import ./strength { Unit }

// Builds a plan from (source, transfer, water), in whole microliters.
pub fn plan_of(steps: [(Int, Int, Int)]) -> Plan {
  Plan {
    steps: steps.map(((source, transfer, water)) => Step {
      source,
      transfer: microliters(transfer),
      water: microliters(water),
    }),
  }
}

// Makes a plan out of generated steps, by pointing each at a vessel that exists.
pub fn any_plan(steps: [Step]) -> Plan {
  count = min(steps.size, max_tubes)
  Plan { steps: List.filled_by(count, i => Step { ..steps[i], source: steps[i].source % (i + 1) }) }
}

// A request for (factor, amount) pairs, with 100 µL of stock, a 20 µL pipette and 500 µL tubes.
pub fn request_for(targets: [(Int, Int)]) -> Request {
  Request {
    kit: Kit { stock_volume: 1000, pipette_min: 200, capacity: 5000 },
    targets: targets.map(((factor, amount)) => Target {
      factor: one_in(factor),
      amount: microliters(amount),
    }),
  }
}

fn typed_strength(text: Str) -> TypedStrength {
  (number, label) = text.cut(' ')
  unit = Unit.all.first_where(it => it.label == label) else panic("there's no such unit")
  TypedStrength { number, unit }
}

// As in `figures_for("1 mg/mL", "100 10 500", ["200 at 300 µg/mL"])`. The kit is the vial, the
// pipette's minimum and the tubes' capacity.
pub fn figures_for(stock: Str, kit: Str, targets: [Str]) -> Figures {
  [stock_volume, pipette_min, capacity] =
    kit.split(' ').list() else panic("a kit has three volumes")
  var figures = Figures {
    stock_strength: typed_strength(stock),
    stock_volume,
    pipette_min,
    capacity,
  }

  for i, target in targets {
    (amount, some(given)) = target.cut_text(" at ") else continue
    figures.targets[i] = TypedTarget { amount, strength: typed_strength(given) }
  }

  figures
}
