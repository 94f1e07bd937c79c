// A job is a technician's own request, together with a plan that was found for it.
import json { Json }
import ./judge
import ./plan { Plan }
import ./request { Request }
import ./strength { Strength }

pub const max_targets = 3

// The judge is asked whenever a job is made or read back, so the search needn't be trusted.
pub data Job { stock_strength: Strength, request: Request, working_plan: Plan }
  where is_well_formed(request) and judge.accepts(request, working_plan)

Job is Json

// As in a practice problem, the pipette has a minimum, and the targets go from strong to weak.
fn is_well_formed(request: Request) -> Bool {
  targets = request.targets
  request.kit.pipette_min > 0
    and 1 <= targets.size <= max_targets
    and (every i in 1..targets.size { targets[i].factor.is_weaker_than(targets[i - 1].factor) })
}
