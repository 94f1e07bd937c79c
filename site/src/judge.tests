import ./factor { Factor }
import ./helpers { plan_of, request_for }

test "quite different plans are accepted for one request" {
  request = request_for([(40, 200)])
  expect accepts(request, plan_of([(0, 20, 60), (1, 20, 180)]))
  expect accepts(request, plan_of([(0, 20, 380), (1, 250, 250)]))
  expect accepts(request, plan_of([(0, 50, 50), (1, 50, 50), (2, 50, 50), (3, 40, 160)]))

  // These have steps that aren't whole factors, a spare tube, and a step with no water.
  expect accepts(request, plan_of([(0, 40, 60), (1, 25, 375)]))
  expect accepts(request, plan_of([(0, 20, 60), (0, 20, 20), (1, 20, 180)]))
  expect accepts(request, plan_of([(0, 20, 60), (1, 20, 180), (2, 200, 0)]))
}

test "the amount may be made up from two tubes" {
  expect accepts(request_for([(5, 200)]), plan_of([(0, 20, 80), (0, 20, 80)]))
}

test "each limit can be met exactly, but not passed" {
  expect accepts(request_for([(25, 500)]), plan_of([(0, 20, 480)]))
  expect accepts(request_for([(2, 200)]), plan_of([(0, 100, 100)]))
  expect not accepts(request_for([(25, 400)]), plan_of([(0, 19, 456)]))
  expect not accepts(request_for([(25, 500)]), plan_of([(0, 21, 504)]))
  expect not accepts(request_for([(2, 200)]), plan_of([(0, 101, 101)]))
  expect not accepts(request_for([(10, 201)]), plan_of([(0, 20, 180)]))
  expect not accepts(request_for([(2, 40)]), plan_of([(0, 40, 10), (1, 50, 30)]))
}

test "a strength that is only close is refused" {
  expect not accepts(request_for([(10, 200)]), plan_of([(0, 20, 181)]))
  expect not accepts(request_for([(10, 200)]), plan_of([]))
}

test "liquid that has moved on doesn't count toward the amount" {
  request = request_for([(10, 200), (100, 200)])
  expect not accepts(request, plan_of([(0, 20, 180), (1, 20, 180)]))
  expect accepts(request, plan_of([(0, 22, 198), (1, 20, 180)]))
}

test "a factor that isn't whole has to be met exactly too" {
  target = Target { factor: Factor { whole: 10, part: 3 }, amount: 2000 }
  request = Request { ..request_for([]), targets: [target] }
  expect accepts(request, plan_of([(0, 60, 140)])) and accepts(request, plan_of([(0, 90, 210)]))
  expect accepts(request, plan_of([(0, 60, 40), (1, 100, 100)]))
  expect not accepts(request, plan_of([(0, 61, 142)]))
  expect not accepts(request, plan_of([(0, 20, 180)]))
  expect not accepts(request, plan_of([(0, 57, 133)]))
}
