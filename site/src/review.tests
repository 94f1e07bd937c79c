import ./factor { Factor }
import ./generators { any_plan }
import ./helpers { plan_of, request_for }

fn review(targets: [(Int, Int)], steps: [(Int, Int, Int)]) -> Review {
  Review(request_for(targets), plan_of(steps))
}

test "a plan that works has nothing against it" {
  found = review([(40, 200)], [(0, 20, 60), (1, 20, 180)])
  expect found.is_accepted() and found.slips() == [] and found.faulty_tubes() == []
}

test "parts taken for totals are blamed on the tube where it happened" {
  found = review([(50, 100)], [(0, 20, 200), (1, 20, 80)])
  expect found.slips() == [:parts] and found.faulty_tubes() == [1]
}

test "a tube that hits its own target isn't blamed for the next" {
  // Taking either tube's parts for its total would give 3 × 4, but the first was meant as 1 in 4.
  found = review([(4, 100), (12, 100)], [(0, 50, 150), (1, 50, 150)])
  expect found.slips() == [:parts] and found.faulty_tubes() == [2]
}

test "a habit isn't taken for adding because its factors happen to sum to a target" {
  steps = [(0, 40, 400), (1, 75, 150), (2, 75, 150), (3, 75, 150)]
  expect review([(20, 150), (40, 150), (80, 150)], steps).slips() == [:parts]
}

test "a habit is recognized even when it also overflows the tube" {
  found = review([(25, 500)], [(0, 20, 500)])
  expect found.slips() == [:parts]
  expect found.breaches == [Breach { tube: 1, limit: :overflows }]
}

test "added factors are blamed on the tube that was added" {
  found = review([(40, 200)], [(0, 20, 380), (1, 20, 380)])
  expect found.slips() == [:factors] and found.faulty_tubes() == [2]
}

test "a tube that was full enough until it fed the next shows forgotten liquid" {
  found = review([(10, 200), (100, 200)], [(0, 20, 180), (1, 20, 180)])
  expect found.outcomes == [:drawn_down(1), :met] and found.slips() == [:leftover]
}

test "a tube that was never full enough doesn't" {
  found = review([(10, 300), (100, 200)], [(0, 20, 180), (1, 20, 180)])
  expect found.outcomes == [:too_little(1), :met] and found.slips() == []
}

test "drawing the same liquid twice shows forgotten liquid, but one huge draw doesn't" {
  twice = review([(2, 120), (4, 240)], [(0, 60, 60), (0, 60, 180)])
  expect twice.breaches == [Breach { tube: 2, limit: :source_runs_dry }]
  expect twice.outcomes == [:met, :interrupted] and twice.slips() == [:leftover]
  expect review([(2, 300)], [(0, 150, 150)]).slips() == []
}

test "each limit of the equipment is named" {
  found = review([(10, 100)], [(0, 10, 90), (1, 30, 5), (2, 30, 480)])
  expect found.breaches.map(it => (it.tube, it.limit))
    == [(1, :transfer_too_small), (2, :water_too_small), (3, :overflows)]
}

test "an unexplained miss is traced to the first tube that's too weak, or else the last" {
  expect review([(12, 100)], [(0, 20, 380), (1, 50, 50)]).outcomes == [:missed(2, 1)]
  expect review([(12, 100)], [(0, 20, 380), (1, 50, 0)]).outcomes == [:missed(2, 1)]
  expect review([(40, 100)], [(0, 20, 480), (1, 20, 180)]).outcomes == [:missed(2, 2)]
  expect review([(40, 100)], [(0, 20, 60), (1, 20, 80)]).outcomes == [:missed(2, 2)]
}

test "a right step isn't blamed for the tube above it" {
  found = review([(10, 100), (50, 100)], [(0, 20, 280), (1, 20, 80)])
  expect found.outcomes == [:missed(1, 1), :inherited(2)] and found.faulty_tubes() == [1]
}

test "one wrong step comes before two misses, unless it would leave a tube with no use" {
  branches = review([(20, 50), (50, 50)], [(0, 20, 120), (1, 20, 20), (1, 20, 80)])
  expect branches.outcomes == [:missed(2, 1), :inherited(3)] and branches.faulty_tubes() == [1]
  longer = review([(10, 50), (50, 50)], [(0, 20, 140), (1, 20, 80), (2, 20, 40)])
  expect longer.outcomes == [:missed(2, 2), :missed(3, 3)]
}

test "a tube that meets one target isn't taken as a try at another" {
  expect review([(10, 100), (50, 100)], [(0, 20, 180)]).outcomes == [:met, :unattempted]
}

test "a tube that meets one target isn't blamed for being too weak for another" {
  found = review([(10, 100), (20, 100)], [(0, 20, 380), (1, 50, 100)])
  expect found.outcomes == [:unattempted, :met] and found.faulty_tubes() == []
}

test "a mistake is still named where it accounts for only some of the strengths" {
  targets = [(3, 100), (12, 100), (48, 100)]
  parts = review(targets, [(0, 50, 150), (1, 50, 150), (2, 20, 120)])
  expect parts.slips() == [:parts] and parts.outcomes[2] == :missed(3, 3)
  expect parts.faulty_tubes() == [1, 3]
  added = review(targets, [(0, 50, 100), (1, 20, 160)])
  expect added.slips() == [:factors] and added.outcomes[2] == :unattempted
}

test "but not where that would lose a strength that she made" {
  // Parts in the first two tubes would give 3 and 6, and leave nothing at 12.
  found = review([(3, 50), (6, 50), (12, 50)], [(0, 35, 105), (1, 45, 90)])
  expect found.outcomes == [:unattempted, :unattempted, :met] and found.slips() == []
}

test "parts come before adding where either accounts for every strength" {
  // 3 + 3 and 3 × 2 are both 6.
  expect review([(3, 50), (6, 50)], [(0, 50, 100), (1, 50, 100)]).slips() == [:parts]
}

test "a tube that holds a strength by luck gets no tick, and no advice on its amount" {
  targets = [(3, 50), (6, 50), (12, 120)]
  found = review(targets, [(0, 35, 105), (1, 45, 90), (2, 30, 60)])
  expect found.slips() == [:parts] and found.outcomes.all(it => it is :misread(_))
  spare = review([(3, 50), (12, 50)], [(0, 50, 150), (1, 50, 150), (1, 50, 100)])
  expect spare.faulty_tubes() == [1] and spare.finished_tubes() == []
}

test "amounts and equipment are still judged beside a slip" {
  found = review([(3, 150), (12, 100)], [(0, 50, 100), (1, 110, 440)])
  expect found.outcomes[0] == :drawn_down(1) and found.slips() == [:parts, :leftover]
  expect found.breaches == [Breach { tube: 2, limit: :overflows }]
}

test "any plan at all can be reviewed" (request: Request, steps: List<Step>) {
  found = Review(request, any_plan(steps))
  expect found.outcomes.size == request.targets.size
  expect not found.is_accepted() or (found.slips() == [] and found.faulty_tubes() == [])
}

test "mistakes are recognized where a factor isn't whole" {
  targets = [Factor { whole: 5, part: 2 }, Factor { whole: 25, part: 3 }]
  request = Request {
    ..request_for([]),
    targets: targets.map(factor => Target { factor, amount: 1000 }),
  }

  expect Review(request, plan_of([(0, 80, 120), (1, 30, 70)])).is_accepted()
  expect Review(request, plan_of([(0, 80, 120), (1, 30, 100)])).slips() == [:parts]
  expect Review(request, plan_of([(0, 80, 120), (1, 30, 145)])).slips() == [:factors]
  expect Review(request, plan_of([(0, 40, 60), (1, 30, 70)])).slips() == [:leftover]
}
