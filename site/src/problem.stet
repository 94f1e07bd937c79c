// A problem is a request, together with the working plan that it was built from, or that was found
// for it.
import colors { Color }
import json { Json }
import random
import ./catalog
import ./dye { Dye }
import ./factor { Factor }
import ./job { Job }
import ./judge
import ./minimum { Minimum }
import ./notation
import ./on_paper
import ./plan { Plan, microliters }
import ./recipe { Recipe }
import ./request { Request, max_factor }
import ./skill { Level, Skill, max_level }
import ./strength { Strength, micrograms }

part proofs/problem

// A ticket is all that has to be saved to get the same problem again.
pub data Ticket { skill: Skill, level: Level, seed: u32, minimum: Minimum = :any }
Ticket is Json

pub type Problem {
  pub readonly request: Request,
  pub readonly working_plan: Plan,
  pub readonly dye: Dye,
  pub readonly stock_strength: Strength,
}
  claim on_paper.works(@request, @working_plan.steps) and not @request.targets.is_empty()

// In µg/mL. The stock's strength follows from the weakest target's, so every target's is whole.
const weakest_strengths = [1, 2, 5, 10, 20, 50]
const weakest_stock = 100
const strongest_stock = 20_000

fn stock_strengths(recipe: Recipe) -> List<Int> {
  claim never panics

  stocks = weakest_strengths.map(strength => strength * recipe.factor_after(recipe.rungs.size))
  stocks.filter(it => weakest_stock <= it <= strongest_stock)
}

// The seed has no say in this.
fn is_usable(recipe: Recipe) -> Bool {
  claim never panics

  recipe.working_plan() is not none and not stock_strengths(recipe).is_empty()
}

// Returns none if the recipe doesn't fit its own equipment.
fn build(recipe: Recipe, edit rng: random.Rng) -> Problem? {
  proved require recipe.factor_after(recipe.rungs.size) <= max_factor
  claim (result is not none) == is_usable(recipe)
  claim if result is some(problem) {
    problem.request.kit.pipette_min == microliters(recipe.pipette_min)
  }

  claim never panics

  working_plan = try recipe.working_plan()
  request = recipe.request_for(working_plan)
  if not judge.accepts(request, working_plan) { return none }
  stock_strength = micrograms(try rng.choice(stock_strengths(recipe)))
  Problem { request, working_plan, dye: try rng.choice(Dye.all), stock_strength }
}

pub fn Problem.new(ticket: Ticket) -> Problem {
  // There's a problem for every skill, level, seed and minimum.
  claim never panics
  claim terminates

  // It has the minimum that its ticket asks for.
  claim ticket.minimum.is_met_by(result.request.kit.pipette_min)

  var rng = random.new(ticket.seed)
  var recipes = catalog.recipes(ticket.skill, ticket.level, ticket.minimum)
  rng.shuffle(edit recipes)

  // A usable recipe is in there somewhere, so the loop can't run out.
  proof example_is_on_hand(ticket.skill, ticket.level, ticket.minimum)
  for tried, recipe in recipes {
    invariant every earlier in recipes[..tried] { not is_usable(earlier) }

    if build(recipe, edit rng) is some(problem) { return problem }
  }

  panic("the catalog has no recipe that works for this skill, level and minimum")
}

// A job is worked on as any problem is. Its dye only gives it a color.
pub fn Problem.of_job(job: Job) -> Problem {
  claim result.request == job.request

  Job { stock_strength, request, working_plan } = job
  Problem { request, working_plan, dye: :methylene_blue, stock_strength }
}

pub fn Problem.color_at(self, factor: Factor) -> Color {
  weakest = @request.targets.max_by(it => it.factor.approximate()) else panic("there's no target")
  @dye.color(factor, weakest.factor)
}

pub fn Problem.strength_at(self, factor: Factor) -> Text {
  notation.strength(@stock_strength, factor)
}
