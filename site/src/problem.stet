// A problem is a request, together with the working plan that it was built from.
import json { Json }
import random
import ./catalog
import ./dye { Color, Dye }
import ./factor { Factor }
import ./judge
import ./notation
import ./on_paper
import ./plan { Plan }
import ./recipe { Recipe }
import ./request { Request, max_factor }
import ./skill { Level, Skill }

// A ticket is all that has to be saved to get the same problem again.
pub data Ticket { skill: Skill, level: Level, seed: u32 }
Ticket is Json

pub type Problem {
  pub readonly request: Request,
  pub readonly working_plan: Plan,
  pub readonly dye: Dye,
  // This is in micrograms to the milliliter.
  pub readonly stock_strength: Int,
}
  claim on_paper.works(@request, @working_plan.steps)

// In µg/mL. The stock's strength follows from the weakest target's, so every target's is whole.
const weakest_strengths = [1, 2, 5, 10, 20, 50]
const weakest_stock = 100
const strongest_stock = 20_000

// Returns none if the recipe doesn't fit its own equipment.
fn build(recipe: Recipe, edit rng: random.Rng) -> Problem? {
  proved require recipe.factor_after(recipe.rungs.size) <= max_factor
  claim never panics

  working_plan = try recipe.working_plan()
  request = recipe.request_for(working_plan)
  if not judge.accepts(request, working_plan) { return none }
  stocks = weakest_strengths.map(strength => strength * recipe.factor_after(recipe.rungs.size))
  stock_strength = try rng.choice(stocks.filter(it => weakest_stock <= it <= strongest_stock))
  Problem { request, working_plan, dye: try rng.choice(Dye.all), stock_strength }
}

pub fn Problem.new(ticket: Ticket) -> Problem {
  claim never panics except [Problem.new]
  claim terminates

  var rng = random.new(ticket.seed)
  var recipes = catalog.recipes(ticket.skill, ticket.level)
  rng.shuffle(edit recipes)
  for recipe in recipes {
    if build(recipe, edit rng) is some(problem) { return problem }
  }

  panic("the catalog has no recipe that works for this skill and level")
}

pub fn Problem.color_at(self, factor: Factor) -> Color {
  weakest = @request.targets.map(target => target.factor).max() else panic("there's no target")
  @dye.color(factor, weakest)
}

pub fn Problem.strength_at(self, factor: Factor) -> Text {
  notation.strength(@stock_strength, factor)
}
