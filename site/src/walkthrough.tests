import ./helpers { figures_for }
import ./problem { Ticket }

test "a transfer that had to be rounded up says so" {
  // This asks for 150 µL each at 1 in 20, 40 and 80.
  problem = Problem(Ticket { skill: :leftover, level: 3, seed: 2 })
  expect steps(problem)[2].reason
    == "It has to keep 150 µL and pass on 75 µL. 225 ÷ 2 is 112.5, so round up and take 113 µL. The "
      + "total is 113 × 2 = 226 µL, and the rest of that is water."
}

test "a plan of one tube isn't told as a ladder" {
  expect strategy(Problem(Ticket { skill: :parts, level: 1, seed: 368 }))
    .ends_with("100 ÷ 10 = 10. One tube is enough.")
}

fn job(stock: Str, kit: Str, targets: [Str]) -> Problem {
  Problem.of_job(figures_for(stock, kit, targets).job())
}

test "a factor that would be rounded is given in parts, and its sums are done in them" {
  problem = job("1 mg/mL", "100 30 500", ["200 at 300 µg/mL"])
  expect factors(problem).ends_with("1,000 ÷ 300 ≈ 3.333 (3 parts in 10).")
  expect reach(problem).ends_with("500 ÷ 30 ≈ 16.67.")
  expect steps(problem) == [
    Explained {
      instruction: "Tube A: 60 µL from the stock and 140 µL of water, to make ≈1 in 3.333 (3 parts in 10)",
      reason: "It has to hold 200 µL. Its step is 3 parts in 10, and 200 × 3 ÷ 10 is 60, so take 60 µL. The "
        + "total is 60 × 10 ÷ 3 = 200 µL, and the rest of that is water.",
    },
  ]
}

test "faint strengths are divided in ng/mL, and in full" {
  expect factors(job("2.37 mg/mL", "20 5 200", ["100 at 100 ng/mL"]))
    .ends_with("both in ng/mL, to get the factor: 2,370,000 ÷ 100 = 23,700.")
  expect factors(job("0.24692 ng/mL", "100 5 200", ["100 at 0.12346 ng/mL"]))
    .ends_with("0.24692 ÷ 0.12346 = 2.")
}

test "a step is made larger for the water's sake, or to keep its parts exact" {
  expect steps(job("1 mg/mL", "100 10 500", ["50 at 900 µg/mL"]))[0].reason
    .contains("50 × 9 ÷ 10 is 45, which leaves too little water for the pipette, so take 90 µL,")
  expect steps(job("2.37 mg/mL", "100 10 500", ["100 at 1 mg/mL"]))[0].reason.contains(
    "100 ÷ 2.37 is ≈42.19, so round up and take 50 µL, the least that keeps both volumes to steps"
  )
}

test "a plan that branches isn't told as one ladder" {
  problem = job("1 mg/mL", "40 20 200", ["200 at 100 µg/mL", "200 at 10 µg/mL"])
  expect strategy(problem)
    .contains("takes a step of 10 to tube A and steps of 10 × 10 = 100 to tube C.")

  // Tube B has a target's strength too, but tube A keeps that.
  expect steps(problem).map(it => copy it.reason.cut('.').0)
    == ["It has to hold 200 µL", "It has to pass on 20 µL", "It has to hold 200 µL"]
}
