import json { Json }

// The three difficulties that the page recognizes and drills.
pub table Skill | title: Str {
  parts         | "Parts and totals"
  factors       | "Multiplying factors"
  leftover      | "What’s left behind"
}

Skill is Json

pub const max_level = 3
pub type Level = Int where 1 <= it <= max_level
