import ./helpers { figures_for, plan_of }
import ./judge
import ./plan { Plan, Step }

fn refusal_of(figures: Figures) -> Refusal? {
  _ = figures.job() catch refusal { return refusal }
  none
}

fn faults_of(figures: Figures) -> List<(Field, Text)> {
  expect figures.faults().is_empty() == (refusal_of(figures) != Refusal.bad_figures)
  figures.faults().map(it => (it.field, it.reason))
}

fn target_faults(targets: [Str]) -> List<(Field, Text)> {
  faults_of(figures_for("1 mg/mL", "100 10 500", targets))
}

test "targets in any order and any row are put from strong to weak, in lowest terms" {
  job = figures_for("1 mg/mL", "200 10 500", ["", "200 at 100 µg/mL", "12.5 at 0.4 mg/mL"]).job()
  expect job.request == Request {
    kit: Kit { stock_volume: 2000, pipette_min: 100, capacity: 5000 },
    targets: [
      Target { factor: Factor { whole: 5, part: 2 }, amount: 125 },
      Target { factor: Factor { whole: 10, part: 1 }, amount: 2000 },
    ],
  }
}

test "each bad figure is put down to its own field" {
  expect target_faults(["200 at 1,000 µg/mL"])
    == [(:strength(0), "It has to be weaker than the stock.")]
  expect target_faults(["200 at 9 ng/mL"])
    == [(:strength(0), "It can be weaker than the stock by a factor of 100,000 at most.")]
  expect target_faults(["200 at 123.456 µg/mL"])
    == [(:strength(0), "Use five significant digits at most.")]
  expect target_faults(["501 at 100 µg/mL"])
    == [(:amount(0), "It has to fit one tube, which holds 500 µL.")]
  expect target_faults(["200 at 100 µg/mL", "200 at 0.1 mg/mL"])
    == [(:strength(1), "Another target has this strength already.")]
  expect faults_of(figures_for("1 mg/mL", "100 0 500", ["200 at 100 µg/mL"]))
    == [(:pipette_min, "Enter more than 0.")]
}

test "a figure that's just at its limit is taken" {
  expect target_faults(["500 at 10 ng/mL", "0.1 at 999.99 µg/mL"]) == []
}

test "every bad field is marked at once, and a target isn't held against one" {
  expect faults_of(Figures {}).map(it => it.0)
    == [:stock_strength, :stock_volume, :pipette_min, :capacity, :amount(0), :strength(0)]
  expect faults_of(figures_for("101 mg/mL", "10000 2.55 x", ["600 at 50 mg/mL", "", " at 5 ng/mL"]))
    == [
      (:stock_strength, "A strength is from 0.1 ng/mL to 100 mg/mL."),
      (:stock_volume, "The most is 9,999.9 µL."),
      (:pipette_min, "The pipette is set in steps of 0.1 µL."),
      (:capacity, "Enter a number of microliters, such as 20 or 12.5."),
      (:amount(2), "Enter a volume."),
    ]
}

test "a vial with too little dye is told from a plan that isn't found" {
  targets = ["200 at 400 µg/mL", "200 at 250 µg/mL", "200 at 100 µg/mL"]
  expect figures_for("1 mg/mL", "150 10 200", targets).job().working_plan
    == plan_of([(0, 80, 120), (0, 50, 150), (0, 20, 180)])
  expect refusal_of(figures_for("1 mg/mL", "149 10 200", targets)) == Refusal.too_little_stock(1500)
  expect refusal_of(figures_for("1 mg/mL", "100 50 200", ["100 at 10 ng/mL"]))
    == Refusal.no_plan_found

  // There's dye enough here, but the pipette can't take so little.
  expect refusal_of(figures_for("1 mg/mL", "5 10 200", ["50 at 100 µg/mL"]))
    == Refusal.no_plan_found
}

test "the stock that's needed is rounded up once, for all the targets together" {
  // These hold 33.33… and 16.66… µL of stock.
  targets = ["100 at 1 mg/mL", "100 at 0.5 mg/mL"]
  expect refusal_of(figures_for("3 mg/mL", "30 1 500", targets[..1]))
    == Refusal.too_little_stock(334)
  expect refusal_of(figures_for("3 mg/mL", "30 1 500", targets)) == Refusal.too_little_stock(500)
}

test "a job is judged by its own figures, and not by the plan that was found" {
  job = figures_for("2.37 mg/mL", "20 5 200", ["100 at 100 ng/mL"]).job()
  first = plan_of([(0, 5, 5), (1, 5, 95), (2, 5, 95)])
  expect job.working_plan.steps.size == 4
  expect judge.accepts(job.request, Plan {
    steps: first.steps + [Step { source: 3, transfer: 56, water: 1603 }],
  })
}

test "the largest figures are read without overflow" {
  targets = ["99.999", "99.998", "0.0010001"].map(it => "9999.9 at {it} mg/mL")
  expect refusal_of(figures_for("100 mg/mL", "9999.9 0.1 9999.9", targets.map(it => it[..])))
    == Refusal.too_little_stock(199_997)
}
