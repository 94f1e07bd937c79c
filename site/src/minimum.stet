import json { Json }
import ./plan { Volume, tenths_per_microliter }

// The pipette's minimum that she can ask for in practice, in whole microliters. With `any`, the
// page chooses one for each problem.
pub table Minimum | microliters: Int? {
  any             | none
  two             | 2
  five            | 5
  ten             | 10
  twenty          | 20
  fifty           | 50
  hundred         | 100
}

Minimum is Json

pub fn Minimum.label(self) -> Text { @microliters.map(it => "{it} µL") else "Any" }

// Whether a pipette whose minimum is this many tenths of a microliter is what she asked for.
pub fn Minimum.is_met_by(self, pipette_min: Volume) -> Bool {
  wanted = @microliters else return true
  pipette_min == wanted * tenths_per_microliter
}
