// Why the search for a problem can't fail. However the catalog is shuffled, it has a usable recipe.
part of problem

// The build finds one for each skill, level and minimum, and stops if there's none. The page
// never uses them.
const examples: List<Recipe> = Minimum.all.flat_map(minimum => Skill.all.flat_map(skill => {
  List.filled_by(max_level, i => {
    catalog.recipes(skill, i + 1, minimum).first_where(is_usable) else panic("no recipe is usable")
  })
}))

spec fn example(skill: Skill, level: Level, minimum: Minimum) -> Recipe {
  examples[(Int(minimum) * Skill.all.size + Int(skill)) * max_level + level - 1]
}

spec fn is_on_hand(skill: Skill, level: Level, minimum: Minimum) -> Bool {
  is_usable(example(skill, level, minimum))
    and catalog.lists(example(skill, level, minimum), skill, level, minimum)
}

spec fn has_every_level(skill: Skill, minimum: Minimum) -> Bool {
  is_on_hand(skill, 1, minimum) and is_on_hand(skill, 2, minimum) and is_on_hand(skill, 3, minimum)
}

spec fn is_covered(minimum: Minimum) -> Bool {
  has_every_level(:parts, minimum)
    and has_every_level(:factors, minimum)
    and has_every_level(:leftover, minimum)
}

// The prover works through each example, and all of them would be too much for one lemma.
proof fn covers_any() { claim is_covered(:any) }
proof fn covers_two() { claim is_covered(:two) }
proof fn covers_five() { claim is_covered(:five) }
proof fn covers_ten() { claim is_covered(:ten) }
proof fn covers_twenty() { claim is_covered(:twenty) }
proof fn covers_fifty() { claim is_covered(:fifty) }
proof fn covers_hundred() { claim is_covered(:hundred) }

proof fn example_is_on_hand(skill: Skill, level: Level, minimum: Minimum) {
  claim is_on_hand(skill, level, minimum)

  covers_any()
  covers_two()
  covers_five()
  covers_ten()
  covers_twenty()
  covers_fifty()
  covers_hundred()
}
