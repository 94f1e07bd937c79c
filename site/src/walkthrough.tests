import ./problem { Ticket }

test "a transfer that had to be rounded up says so" {
  // This asks for 150 µL each at 1 in 20, 40 and 80.
  problem = Problem(Ticket { skill: :leftover, level: 3, seed: 2 })
  expect steps(problem)[2].reason
    == "It has to keep 150 µL and pass on 75 µL. 225 ÷ 2 is 112.5, so round up and take 113 µL. The "
      + "total is 113 × 2 = 226 µL, and the rest of that is water."
}

test "a plan of one tube isn't told as a ladder" {
  expect strategy(Problem(Ticket { skill: :parts, level: 1, seed: 368 }))
    .ends_with("100 ÷ 10 = 10. One tube is enough.")
}
