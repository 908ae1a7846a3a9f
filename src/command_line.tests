expect read_initials(each("AM", "am", "A & m", "A.M.", "a+m")) == [Letter.a, Letter.m]
expect read_initials("Z.Z.A") == [Letter.z, Letter.z, Letter.a]
expect read_initials(each("", "A", "A & ", "ABCD")) fails :wrong_count
expect read_initials(each("A1", "ÉM", "E\u{301}M", "A<B", "ЖД")) fails :unknown_letter

test "every letter is accepted as an initial, in either case" {
  letter = each(Letter.all)
  expect read_initials("{letter.capital()}{letter.name}") == [letter, letter]
}
