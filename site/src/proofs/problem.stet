// Why the search for a problem can't fail. However the catalog is shuffled, it has a usable recipe.
part of problem

// The build finds one for each skill and level, and stops if there's none. The page never uses
// them.
const examples: List<Recipe> = Skill.all.flat_map(skill => {
  List.filled_by(max_level, i => {
    catalog.recipes(skill, i + 1).first_where(is_usable) else panic("no recipe is usable")
  })
})

spec fn example(skill: Skill, level: Level) -> Recipe {
  examples[Int(skill) * max_level + level - 1]
}

spec fn is_on_hand(skill: Skill, level: Level) -> Bool {
  is_usable(example(skill, level)) and catalog.lists(example(skill, level), skill, level)
}

proof fn example_is_on_hand(skill: Skill, level: Level) {
  claim is_on_hand(skill, level) by {
    cases skill
    cases level
  }

  prove is_on_hand(:parts, 1)
  prove is_on_hand(:parts, 2)
  prove is_on_hand(:parts, 3)
  prove is_on_hand(:factors, 1)
  prove is_on_hand(:factors, 2)
  prove is_on_hand(:factors, 3)
  prove is_on_hand(:leftover, 1)
  prove is_on_hand(:leftover, 2)
  prove is_on_hand(:leftover, 3)
}
