import ./notation

test "volumes are read as people write them" {
  expect read_volume(" 20 ") == 200
  expect read_volume(each("12.5", "12,5", "012.50")) == 125
  expect read_volume(each("1000", "1,000", "1,000.0", "1000.")) == 10_000
  expect read_volume(each(".5", "0,500", ",5")) == 5
}

test "each kind of typo is told apart" {
  expect read_volume(" ") fails Typo.blank
  expect read_volume(each("-5", "ten", ".", "1.2.3", "1e3", "1,2,3", "２")) fails Typo.not_a_number
  expect read_volume(each("33.33", "0,125")) fails Typo.too_fine
  expect read_volume(each("10000", "9".repeat(30))) fails Typo.too_large
}

test "any volume that the page writes reads back the same" (tenths: Volume) {
  expect read_volume(notation.bare_volume(tenths)) == tenths
}

test "only a large number may have several commas, and then they have to mark thousands" {
  expect cut_at_point("2,370,000.5") is none
  expect cut_large_at_point(" 2,370,000.5 ") == ("2370000", "5")
  expect cut_large_at_point("2,37,000") is none
}
