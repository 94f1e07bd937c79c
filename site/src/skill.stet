// The three difficulties that the page recognizes and drills.
pub table Skill | title: Str {
  parts         | "Parts and totals"
  factors       | "Multiplying factors"
  leftover      | "What’s left behind"
}
