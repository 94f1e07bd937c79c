// Builds the plans, requests and figures that tests name, and reads a working plan back.
import ./draft { Draft, Row }
import ./factor { one_in }
import ./figures { Figures, TypedStrength, TypedTarget }
import ./plan { Plan, Step, microliters }
import ./problem { Problem }
import ./request { Kit, Request, Target }
import ./strength { Unit }
import ./walkthrough

// Builds a plan from (source, transfer, water), in whole microliters.
pub fn plan_of(steps: [(Int, Int, Int)]) -> Plan {
  Plan {
    steps: steps.map(((source, transfer, water)) => Step {
      source,
      transfer: microliters(transfer),
      water: microliters(water),
    }),
  }
}

// A request for (factor, amount) pairs, with 100 µL of stock, a 20 µL pipette and 500 µL tubes.
pub fn request_for(targets: [(Int, Int)]) -> Request {
  Request {
    kit: Kit { stock_volume: 1000, pipette_min: 200, capacity: 5000 },
    targets: targets.map(((factor, amount)) => Target {
      factor: one_in(factor),
      amount: microliters(amount),
    }),
  }
}

fn typed_strength(text: Str) -> TypedStrength {
  (number, label) = text.cut(' ')
  unit = Unit.all.first_where(it => it.label == label) else panic("there's no such unit")
  TypedStrength { number, unit }
}

// As in `figures_for("1 mg/mL", "100 10 500", ["200 at 300 µg/mL"])`. The kit is the vial, the
// pipette's minimum and the tubes' capacity.
pub fn figures_for(stock: Str, kit: Str, targets: [Str]) -> Figures {
  [stock_volume, pipette_min, capacity] =
    kit.split(' ').list() else panic("a kit has three volumes")
  var figures = Figures {
    stock_strength: typed_strength(stock),
    stock_volume,
    pipette_min,
    capacity,
  }

  for i, target in targets {
    (amount, some(given)) = target.cut_text(" at ") else continue
    figures.targets[i] = TypedTarget { amount, strength: typed_strength(given) }
  }

  figures
}

// A job of one tube, whose factor isn't whole. 60 + 140 works.
pub fn three_in_ten() -> Figures { figures_for("1 mg/mL", "100 10 500", ["200 at 300 µg/mL"]) }

// What she would type for "Tube B: 50 µL from tube A and 150 µL of water, to make 1 in 40".
pub fn row_for(instruction: Str) -> Row {
  words = instruction.words().list()
  source = if words[5] == "the" { 0 } else { Int(words[6][0] - 'A') + 1 }
  Row { source, transfer: words[2], water: words[8] }
}

// The working plan, as it's typed in from the words that show it.
pub fn working_plan_as_worded(problem: Problem) -> Plan {
  rows = walkthrough.steps(problem).map(step => row_for(step.instruction))
  Draft { rows }.plan() else panic("a volume can't be read")
}
