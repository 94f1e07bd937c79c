import ./generators { any_plan }
import ./helpers { plan_of }

test "no liquid appears or vanishes while the pipette carries it" (
  stock_volume: Volume,
  steps: List<Step>,
) {
  plan = any_plan(steps)
  var supplied: Int = stock_volume
  for tube in 1..=bench.run(stock_volume, plan).tubes_made() {
    step = plan.step_for(tube)
    supplied += step.water
    for phase in Phase.all {
      scene = Frame { plan, tube, phase }.scene(stock_volume, plan.steps.size)
      carried = if scene.pipette?.is_full == true { step.transfer } else { 0 }
      expect scene.liquids.sum(liquid => liquid.volume) + carried == supplied
    }
  }
}

test "the pipette draws at the source, and then carries that liquid to the tube" {
  plan = plan_of([(0, 20, 180), (1, 20, 20), (1, 50, 150)])
  pipettes = Phase.all.filter_map(phase => Frame { plan, tube: 3, phase }.scene(300, 3).pipette)
  expect pipettes.map(it => (it.vessel, it.is_lowered))
    == [(1, false), (1, true), (3, false), (3, true)]
  expect pipettes.all(it => it.load.is_one_in(10))
}
