import ./factor { one_in }
import ./helpers { plan_of }
import ./plan { max_volume }

// Gives the tubes that were read as parts and those that were added, for the plan's last tube.
fn slips(steps: [(Int, Int, Int)], target: Int) -> (List<Size>, List<Size>)? {
  found = try explain(plan_of(steps), [steps.size], one_in(target), _ => true)
  (found.as_parts, found.added)
}

test "water taken for the total is recognized, in every tube or in just one" {
  expect slips([(0, 20, 200)], 10) == some(([1], []))
  expect slips([(0, 20, 200), (1, 20, 100)], 50) == some(([1, 2], []))
  expect slips([(0, 20, 180), (1, 20, 100)], 50) == some(([2], []))
  expect slips([(0, 40, 100), (1, 50, 150)], 10) == some(([1], []))
}

test "added factors are recognized, from the start or from partway down" {
  expect slips([(0, 20, 180), (1, 20, 180)], 20) == some(([], [2]))
  expect slips([(0, 20, 180), (1, 20, 180), (2, 20, 180)], 30) == some(([], [2, 3]))
  expect slips([(0, 20, 180), (1, 20, 180), (2, 20, 380)], 120) == some(([], [3]))
}

test "both mistakes at once are recognized" {
  expect slips([(0, 20, 400), (1, 20, 400)], 40) == some(([1, 2], [2]))
}

test "only the tubes that lead to this one are read" {
  expect slips([(0, 20, 180), (0, 20, 60), (1, 20, 180)], 20) == some(([], [3]))
}

test "a miss that no habit explains is left unexplained" {
  expect slips([(0, 20, 220)], 10) is none
  expect slips([(0, 20, 180), (1, 50, 50)], 10) is none
  expect slips([(0, 20, 360), (1, 50, 0)], 20) is none
}

test "the largest volumes don't overflow" {
  steps = List.filled_by(5, i => Step { source: i, transfer: max_volume - 1, water: max_volume })
  expect explain(Plan { steps }, [5], one_in(100_000), _ => true) is none
}
