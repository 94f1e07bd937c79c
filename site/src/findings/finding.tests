import ../helpers { any_plan }
import ../plan { Step }
import ../problem { Ticket }

test "a plan that's refused is always given a reason, and one that's accepted never is" (
  ticket: Ticket,
  steps: List<Step>,
) {
  problem = Problem(ticket)
  for plan in [any_plan(steps), problem.working_plan, problem.working_plan.first(1)] {
    review = Review(problem.request, plan)
    expect findings(problem, review).is_empty() == review.is_accepted()
  }
}
