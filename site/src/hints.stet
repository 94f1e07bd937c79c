// Help for before the first run. The examples are never of the problem in hand.
import ./factor { one_in }
import ./findings/picture { Picture }
import ./plan { Step, microliters }
import ./problem { Problem }
import ./skill { Skill }
import ./walkthrough

pub data Hint { text: Text, picture: Picture? = none }

// The hints, from the least that they give away to the most.
pub fn for_problem(problem: Problem, skill: Skill) -> List<Hint> {
  var hints: List<Hint> = [Hint { text: walkthrough.factors(problem) }]
  if problem.working_plan.steps.size > 1 { hints.push(reach_of(problem)) }
  hints + [rule_of(skill)]
}

// A job isn't set to bring up a skill, so it has no rule to give.
pub fn for_job(problem: Problem) -> List<Hint> {
  [Hint { text: walkthrough.factors(problem) }, reach_of(problem)]
}

fn reach_of(problem: Problem) -> Hint {
  Hint { text: "{walkthrough.reach(problem)} To go further, dilute one tube into another." }
}

fn rule_of(skill: Skill) -> Hint {
  match skill {
    :parts => Hint {
      text: "“1 in 7” is one part in seven parts altogether, so it takes six parts of water. Seven "
        + "would make one part too many.",
      picture: picture.of_parts(Step { source: 0, transfer: 1, water: 7 }),
    }
    :factors => Hint {
      text: "Each tube dilutes what the last one already diluted. So 1 in 7 and then 1 in 3 makes 1 in "
        + "21, and not 1 in 10.",
      picture: picture.of_factors([one_in(7), one_in(3)]),
    }
    :leftover => Hint {
      text: "A tube loses whatever it passes on, so start from the last tube and work back. If you "
        + "make just the 70 µL that you need and then pass on 25 µL, you end up short.",
      picture: picture.of_leftover(microliters(70), microliters(70), microliters(45)),
    }
  }
}
