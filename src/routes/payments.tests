fn is_accepted(reference: Str) -> Bool {
  body = json.object().put("amount", 1).put("reference", reference).finish()
  json.try_decode<NewPayment>(body) is not none
}

test "a new reference has no control or format character, anywhere in it" {
  ranges = unicode.category_ranges(each("Cc", "Cf")) else panic("both are categories")
  for range in ranges.chunks(2) {
    for code in range[0]..=range[1] {
      hidden = Char.of(u32(code)) else panic("neither category has a surrogate")
      for reference in ["{hidden}bond", "bo{hidden}nd", "bond{hidden}"] {
        expect not is_accepted(reference)
      }
    }
  }
}

test "any other character is accepted, unless the reference is only white space" (other: Char) {
  if unicode.category(other).label is "Cc" | "Cf" { return }
  expect is_accepted("bond{other}")
  expect is_accepted("{other} {other}") == not other.is_space()
}

expect key_of("\u{feff} Bond\u{200b} 1\n") == key_of("bond 1")
expect key_of("bond 1") != key_of("bond1")
