// Wins every problem that's set, and lists them.
fn win_in_a_row(edit progress: Progress, count: Int) -> List<(Skill, Int)> {
  var set = List<(Skill, Int)>()
  for _ in 0..count {
    skill = progress.next_skill()
    set.push((skill, progress.level_to_set(skill)))
    progress.record_win(skill)
  }

  set
}

test "with no mistakes, the skills take turns, and each goes up a level after two wins" {
  var progress = Progress {}
  set = win_in_a_row(edit progress, 21)
  expect set[..3] == [(:parts, 1), (:factors, 1), (:leftover, 1)]
  expect set.map(it => it.1) == List.filled(6, 1) + List.filled(6, 2) + List.filled(9, 3)
}

test "a mistake comes back twice at the same level, before the turns go on" {
  var progress = Progress { leftover: 3 }
  progress.record_slip(:leftover)
  expect win_in_a_row(edit progress, 3) == [(:leftover, 2), (:leftover, 2), (:parts, 1)]
}

test "the latest mistake comes first, and making one again doesn't pile up more" {
  var progress = Progress {}
  for skill in [Skill.factors, Skill.leftover, Skill.leftover] { progress.record_slip(skill) }
  expect progress.owed == [:leftover, :leftover, :factors, :factors]
}
