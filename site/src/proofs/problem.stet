// Why the search for a problem can't fail. However the catalog is shuffled, it has a usable recipe.
part of problem

// The build finds one for each skill, level and minimum, and stops if there's none. The page
// never uses them.
const examples: List<Recipe> = Minimum.all.flat_map(minimum => Skill.all.flat_map(skill => {
  List.filled_by(max_level, i => {
    catalog.recipes(skill, i + 1, minimum).first_where(is_usable) else panic("no recipe is usable")
  })
}))

spec fn example(skill: Skill, level: Level, minimum: Minimum) -> Recipe {
  examples[(Int(minimum) * Skill.all.size + Int(skill)) * max_level + level - 1]
}

spec fn is_on_hand(skill: Skill, level: Level, minimum: Minimum) -> Bool {
  is_usable(example(skill, level, minimum))
    and catalog.lists(example(skill, level, minimum), skill, level, minimum)
}

proof fn example_is_on_hand(skill: Skill, level: Level, minimum: Minimum) {
  claim is_on_hand(skill, level, minimum) by {
    cases skill
    cases level
  }

  prove is_on_hand(:parts, 1, minimum) by { cases minimum }
  prove is_on_hand(:parts, 2, minimum) by { cases minimum }
  prove is_on_hand(:parts, 3, minimum) by { cases minimum }
  prove is_on_hand(:factors, 1, minimum) by { cases minimum }
  prove is_on_hand(:factors, 2, minimum) by { cases minimum }
  prove is_on_hand(:factors, 3, minimum) by { cases minimum }
  prove is_on_hand(:leftover, 1, minimum) by { cases minimum }
  prove is_on_hand(:leftover, 2, minimum) by { cases minimum }
  prove is_on_hand(:leftover, 3, minimum) by { cases minimum }
}
