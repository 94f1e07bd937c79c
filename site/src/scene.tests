import ./helpers { any_plan }

test "no liquid appears or vanishes while the pipette carries it" (
  stock_volume: Volume,
  steps: List<Step>,
) {
  plan = any_plan(steps)
  var supplied: Int = stock_volume
  for tube in 1..=bench.run(stock_volume, plan).tubes_made() {
    step = plan.step_for(tube)
    supplied += step.water
    for phase in Phase.all {
      scene = Frame { plan, tube, phase }.scene(stock_volume, plan.steps.size)
      carried = if scene.pipette?.is_full == true { step.transfer } else { 0 }
      expect scene.liquids.sum(liquid => liquid.volume) + carried == supplied
    }
  }
}
