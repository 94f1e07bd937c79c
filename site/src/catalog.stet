// Chooses the recipes in which each difficulty comes up. Volumes are in whole microliters.
import ./minimum { Minimum }
import ./plan { microliters }
import ./recipe { Recipe, Rung, largest_tube }
import ./skill { Level, Skill }

part proofs/catalog

const step_factors = [2, 3, 4, 5, 6, 8, 10, 20, 25]
const deepest_factor = 20_000

// Each is a pipette's minimum and a tube's capacity. One pipette needs tubes of several sizes,
// since a ladder of small steps only needs every tube if one tube can't reach far.
table equipment(minimum: Minimum) -> List<(Int, Int)> {
  :any     => [(5, 200), (10, 200), (10, 500), (20, 200), (20, 500), (50, 500), (50, 1000)]
  :two     => [(2, 20), (2, 30), (2, 40), (2, 50), (2, 100)]
  :five    => [(5, 50), (5, 100), (5, 200)]
  :ten     => [(10, 100), (10, 200), (10, 500)]
  :twenty  => [(20, 200), (20, 500), (20, 1000)]
  :fifty   => [(50, 500), (50, 1000), (50, 1500)]
  :hundred => [(100, 1000), (100, 1500), (100, 2000)]
}

// What a target may ask for, in keeping with those tubes. 12 is left out, since with steps of 5, 6,
// 6 and 6 a slip in the first tube couldn't be told from one in the second.
table amounts_for(minimum: Minimum) -> List<Int> {
  :two     => [6, 8, 10, 15, 20, 24, 30, 40, 50, 60]
  :five    => [20, 24, 30, 40, 50, 60, 80, 100, 120, 150]
  :fifty   => [100, 150, 200, 240, 300, 400, 500, 600, 800, 1000]
  :hundred => [200, 300, 400, 500, 600, 800, 900, 1000, 1200, 1500]
  _        => [60, 80, 100, 120, 150, 200, 240, 300, 400, 600]
}

// How many tubes the ladder has, and how many of the last ones are targets.
table shape(skill: Skill, level: Level) -> (Int, Int) {
  :parts    | 1 => (1, 1)
  :parts    | 2 => (2, 1)
  :parts    | _ => (3, 1)
  :factors  | 1 => (2, 1)
  :factors  | 2 => (2, 2)
  :factors  | _ => (3, 1)
  :leftover | 1 => (2, 2)
  :leftover | 2 => (3, 3)
  :leftover | _ => (4, 3)
}

// As in a real dilution series, every step after the first has the same factor.
fn ladders(tubes: Int, targets: Int, amounts: [Int]) -> List<List<Rung>> {
  require 1 <= targets <= tubes <= 4 and amounts.all(it => 0 < it <= largest_tube)
  claim every rungs in result { rungs.size == tubes and rungs[tubes - 1].keep > 0 }
  claim has_ladders_before(result, tubes, targets, amounts, step_factors.size, 0, 0)
  claim never panics

  var found = List<List<Rung>>()
  for a, first in step_factors {
    for b, later in step_factors {
      if tubes == 1 and later != first { continue }
      for c, amount in amounts {
        invariant has_ladders_before(found, tubes, targets, amounts, a, b, c)

        found.push(List.filled_by(tubes, i => Rung {
          factor: if i == 0 { first } else { later },
          keep: if i >= tubes - targets { amount } else { 0 },
        }))
      }
    }
  }

  found
}

// The arithmetic should be about dilution, and not about long division, so the factor has at most
// two digits that aren't 0.
fn is_tidy(recipe: Recipe) -> Bool {
  claim never panics

  factor = recipe.factor_after(recipe.rungs.size)
  factor <= deepest_factor
    and [1, 10, 100, 1000, 10_000].count(place => factor / place % 10 != 0) <= 2
    and recipe.rungs.all(rung => rung.keep % rung.factor == 0)
}

// Whether making exactly the amount asked for takes a transfer that the pipette can handle.
fn invites_exact_amounts(recipe: Recipe) -> Bool {
  recipe.rungs.all(rung => rung.keep == 0 or rung.keep / rung.factor >= recipe.pipette_min)
}

fn brings_up(recipe: Recipe, skill: Skill, level: Level) -> Bool {
  claim never panics

  (reach, tubes) = (recipe.reach(), recipe.rungs.size)
  (first, last) = (recipe.factor_after(1), recipe.factor_after(tubes))
  proof power_grows_with_base(reach, largest_tube, tubes - 1)
  needs_every_tube = last > reach.pow(tubes - 1)
  match (skill, level) {
    (:parts, 1) => last >= 4 and invites_exact_amounts(recipe)
    // The smaller a step, the more one extra part throws it off.
    (:parts, _) => needs_every_tube and recipe.rungs.all(rung => 3 <= rung.factor <= 10)
    // One tube can't get there, and two factors that add up to the target would fit the equipment.
    (:factors, 1) => reach < last <= 2 * reach
    (:factors, 2) => reach < last <= first + reach
    (:factors, _) => needs_every_tube and last >= 1000
    // The weakest target is out of the stock's reach, so some tube has to feed another.
    (:leftover, _) => last > reach and invites_exact_amounts(recipe)
  }
}

// The order matters, since a saved seed picks from it.
pub fn recipes(skill: Skill, level: Level, minimum: Minimum) -> List<Recipe> {
  claim every recipe in result { recipe.factor_after(recipe.rungs.size) <= deepest_factor }
  claim every recipe in result { minimum.is_met_by(microliters(recipe.pipette_min)) }
  claim every recipe: Recipe {
    if lists(recipe, skill, level, minimum) { result.has(recipe) }
  }

  claim never panics

  (tubes, targets) = shape(skill, level)
  var found = List<Recipe>()
  outlines = ladders(tubes, targets, amounts_for(minimum))
  for i, rungs in outlines {
    for j, (pipette_min, capacity) in equipment(minimum) {
      invariant has_recipes_before(found, skill, level, minimum, outlines, i, j)

      recipe = Recipe { pipette_min, capacity, rungs }
      if brings_up(recipe, skill, level) and is_tidy(recipe) { found.push(recipe) }
    }
  }

  found
}
