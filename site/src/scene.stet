// What stands in the rack at one moment.
import ./bench
import ./factor { Factor }
import ./notation { vessel, volume }
import ./on_paper
import ./plan { Plan, Step, Volume }

// The factor is none if there's no dye in it.
pub data Liquid { volume: Int, factor: Factor? }

pub const nothing = Liquid { volume: 0, factor: none }

// The pipette stands at a vessel, and `load` is the liquid that it's moving.
pub data Pipette { vessel: Size, is_lowered: Bool, is_full: Bool, load: Factor }

// There's a liquid for the stock and for each tube, and a step for each transfer that's been made.
pub data Scene { liquids: List<Liquid>, steps: List<Step>, pipette: Pipette? = none }

// The rack once the plan has gone as far as it can. Any further tubes stand empty.
pub fn after(stock_volume: Volume, plan: Plan, tubes: Size) -> Scene {
  // Each vessel that the run reaches has the volume and the strength that her own volumes give.
  claim result.steps.size < result.liquids.size and result.steps == plan.steps[..result.steps.size]
  claim (result.steps.size == plan.steps.size) == on_paper.never_runs_dry(stock_volume, plan.steps)
  claim every i, liquid in result.liquids {
    if i > result.steps.size {
      liquid == nothing
    } else {
      liquid.volume
          == on_paper.put_in(stock_volume, plan.steps, i) - on_paper.taken_out(result.steps, i)
        and liquid.factor is some(factor)
        and factor.part == on_paper.stock_parts(plan.steps, i)
        and factor.whole == on_paper.all_parts(plan.steps, i)
    }
  }

  finished = bench.run(stock_volume, plan)
  var liquids = finished.vessels.map(it => Liquid { volume: it.left, factor: it.factor })
  while liquids.size <= tubes { liquids.push(nothing) }
  Scene { liquids, steps: plan.steps[..finished.tubes_made()] }
}

// Each tube is made in these four movements.
pub table Phase | duration: Duration {
  watering      | 480ms
  drawing       | 520ms
  carrying      | 480ms
  mixing        | 620ms
}

pub data Frame { plan: Plan, tube: Size, phase: Phase }

// The rack partway through making a tube.
pub fn Frame.scene(self, stock_volume: Volume, tubes: Size) -> Scene {
  step = @plan.step_for(@tube)
  var scene =
    after(stock_volume, @plan.first(if @phase == :mixing { @tube } else { @tube - 1 }), tubes)
  is_full = @phase is :drawing | :carrying
  if @phase != :mixing {
    scene.liquids[@tube] = Liquid { volume: step.water, factor: none }
  }

  if is_full { scene.liquids[step.source].volume -= step.transfer }
  scene.pipette = Pipette {
    vessel: if @phase is :watering | :drawing { step.source } else { @tube },
    is_lowered: @phase is :drawing | :mixing,
    is_full,
    load: @plan.factor_of(step.source),
  }

  scene
}

pub fn Frame.caption(self) -> Text {
  step = @plan.step_for(@tube)
  "{notation.title(@tube)}: {volume(step.water)} of water, and "
    + "{volume(step.transfer)} from {vessel(step.source)}"
}
