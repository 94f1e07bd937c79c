const no_break_space = "\u{a0}"

// A sentence whose figures stay on one line with their units, and whose sums aren't split up.
pub view Prose(text: Str) { {unbroken(text)} }

fn unbroken(text: Str) -> Text {
  var joined = text.replace("1 in ", "1{no_break_space}in{no_break_space}")
  for unit in ["µL", "µg", "mg", "ng"] { joined = joined.replace(" {unit}", no_break_space + unit) }
  for sign in ["+", "−", "×", "÷"] {
    joined = joined.replace(" {sign} ", no_break_space + sign + no_break_space)
  }

  joined
}

expect unbroken("is 40 ÷ 2 = 20 µL") == "is 40\u{a0}÷\u{a0}2 = 20\u{a0}µL"
