// How far the learner has come, and so which problem she gets next.
import json { Json }
import ./skill { Level, Skill, max_level }

pub const wins_per_level = 2
pub const wins_to_master = wins_per_level * max_level

// After a mistake, its kind of problem comes back until she has won this many.
pub const repeats = 2

// Above this level, no plan that adds all its factors fits the equipment.
const max_level_for_adding = 2

const max_wins = 1_000_000
pub type Wins = Int where 0 <= it <= max_wins

// A win is a problem that's solved on the first run. `owed` has the skills that are to come back,
// once for each repeat, with the latest mistake first.
pub data Progress { parts: Wins = 0, factors: Wins = 0, leftover: Wins = 0, owed: List<Skill> = [] }
Progress is Json

pub fn Progress.wins(self, skill: Skill) -> edit Wins {
  match skill {
    :parts => @parts
    :factors => @factors
    :leftover => @leftover
  }
}

pub fn Progress.level(self, skill: Skill) -> Level {
  min(@wins(skill) / wins_per_level + 1, max_level)
}

// The level of her next problem in a skill.
pub fn Progress.level_to_set(self, skill: Skill) -> Level {
  is_repeat_of_adding = skill == :factors and @repeats_owed(skill) > 0
  if is_repeat_of_adding { min(@level(skill), max_level_for_adding) } else { @level(skill) }
}

pub fn Progress.repeats_owed(self, skill: Skill) -> Size { @owed.count(it => it == skill) }

pub fn Progress.has_mastered(self, skill: Skill) -> Bool {
  @wins(skill) >= wins_to_master and @repeats_owed(skill) == 0
}

pub fn Progress.next_skill(self) -> Skill {
  // Nothing else is set while a mistake is still to be made up for.
  claim if not @owed.is_empty() { result == @owed[0] }
  claim if @owed.is_empty() {
    every skill: Skill { @wins(result) <= @wins(skill) }
  }

  if @owed.first() is some(skill) { return skill }
  if @parts <= min(@factors, @leftover) { return :parts }
  if @factors <= @leftover { :factors } else { :leftover }
}

pub fn Progress.record_slip(edit self, skill: Skill) {
  claim @next_skill() == skill and @repeats_owed(skill) == repeats

  // A mistake never takes a win away, or lets her off another mistake.
  claim every other: Skill { @wins(other) == old @wins(other) }
  claim every other: Skill {
    other == skill or @repeats_owed(other) == old @repeats_owed(other)
  }

  @owed = List.filled(repeats, skill) + @owed.filter(it => it != skill)
}

// A win makes up for a mistake if one is owed. Only otherwise does it lead to harder problems.
pub spec fn Progress.is_one_win_after(self, before: Progress, skill: Skill) -> Bool {
  was_owed = before.repeats_owed(skill)
  @repeats_owed(skill) == max(was_owed - 1, 0)
    and @wins(skill) == min(before.wins(skill) + (if was_owed > 0 { 0 } else { 1 }), max_wins)
    and (every other: Skill {
      other == skill
        or (@wins(other) == before.wins(other)
          and @repeats_owed(other) == before.repeats_owed(other))
    })
}

pub fn Progress.record_win(edit self, skill: Skill) {
  claim @is_one_win_after(old self, skill)

  if @owed.find(skill) is some(at) {
    _ = @owed.remove(at)
  } else if @wins(skill) < max_wins {
    @wins(skill) += 1
  }
}
