// Says which recipes the catalog's loops reach, so that a proof can tell that one is listed.
part of catalog

// Whether the rungs are the ladder for these places in `step_factors`, twice, and in `amounts`.
spec fn is_ladder(
  rungs: [Rung],
  tubes: Int,
  targets: Int,
  amounts: [Int],
  a: Int,
  b: Int,
  c: Int,
) -> Bool {
  0 <= a < step_factors.size
    and 0 <= b < step_factors.size
    and 0 <= c < amounts.size
    and rungs.size == tubes
    and (tubes > 1 or a == b)
    and (every i, rung in rungs {
      rung.factor == step_factors[if i == 0 { a } else { b }]
        and rung.keep == (if i >= tubes - targets { amounts[c] } else { 0 })
    })
}

spec fn has_ladders_before(
  found: [List<Rung>],
  tubes: Int,
  targets: Int,
  amounts: [Int],
  a: Int,
  b: Int,
  c: Int,
) -> Bool {
  every rungs: List<Rung> {
    (x, y, z) = place_of(rungs, amounts)
    if is_ladder(rungs, tubes, targets, amounts, x, y, z)
        and (x < a or (x == a and (y < b or (y == b and z < c)))) {
      found.has(rungs)
    }
  }
}

spec fn place_of(rungs: [Rung], amounts: [Int]) -> (Int, Int, Int) {
  first = rungs.first() else return (0, 0, 0)
  last = rungs[rungs.size - 1]
  (
    step_factors.find(first.factor) else 0,
    step_factors.find(last.factor) else 0,
    amounts.find(last.keep) else 0,
  )
}

pub spec fn lists(recipe: Recipe, skill: Skill, level: Level, minimum: Minimum) -> Bool {
  (tubes, targets) = shape(skill, level)
  (a, b, c) = place_of(recipe.rungs, amounts_for(minimum))
  is_ladder(recipe.rungs, tubes, targets, amounts_for(minimum), a, b, c)
    and equipment(minimum).has((recipe.pipette_min, recipe.capacity))
    and brings_up(recipe, skill, level)
    and is_tidy(recipe)
}

spec fn has_recipes_before(
  found: [Recipe],
  skill: Skill,
  level: Level,
  minimum: Minimum,
  outlines: [List<Rung>],
  i: Int,
  j: Int,
) -> Bool {
  every recipe: Recipe {
    is_reached = (any k in 0..min(i, outlines.size) { outlines[k] == recipe.rungs })
      or (outlines.get(i) == recipe.rungs
        and (any k in 0..min(j, equipment(minimum).size) {
          equipment(minimum)[k] == (recipe.pipette_min, recipe.capacity)
        }))

    if is_reached and lists(recipe, skill, level, minimum) { found.has(recipe) }
  }
}
