// What stands in the rack at one moment.
import ./bench
import ./factor { Factor }
import ./plan { Plan, Step, Volume }

// The factor is none if there's no dye in it.
pub data Liquid { volume: Int, factor: Factor? }

pub const nothing = Liquid { volume: 0, factor: none }

// There's a liquid for the stock and for each tube, and a step for each transfer that's been made.
pub data Scene { liquids: List<Liquid>, steps: List<Step> }

// The rack once the plan has gone as far as it can. Any further tubes stand empty.
pub fn after(stock_volume: Volume, plan: Plan, tubes: Size) -> Scene {
  finished = bench.run(stock_volume, plan)
  var liquids = finished.vessels.map(it => Liquid { volume: it.left, factor: it.factor })
  while liquids.size <= tubes { liquids.push(nothing) }
  Scene { liquids, steps: plan.steps[..finished.tubes_made()] }
}
