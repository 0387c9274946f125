fn parsed(text: Str) -> Version { Version.parse(text) else panic("not a version") }

expect parsed("1.9").is_before(parsed("1.10"))
expect parsed("1.4.10").is_before(parsed("1.5"))
expect parsed("1.2").is_same(parsed("v1.2.0"))
expect parsed("v1.2.0").label == "1.2.0"
expect parsed("2").branch() == parsed("2.0.3").branch()
expect parsed("1.1").branch() != parsed("1.10").branch()

test "only numbers and dots make a version" {
  text = each("", "v", "1.", ".1", "1..2", "2.0rc1", "-1", "+1", "1 ", "99999999999999999999")
  expect Version.parse(text) is none
}

test "versions compare as their numbers do" (a: (u8, u8, u8), b: (u8, u8, u8)) {
  first = parsed("{a.0}.{a.1}.{a.2}")
  second = parsed("{b.0}.{b.1}.{b.2}")
  expect first.is_before(second) == (a < b)
  expect first.is_same(second) == (a == b)
}

test "a number that isn't written is 0" {
  expect parsed("1").is_before(parsed("1.0.0.1")) and parsed("1.0.0.1").is_before(parsed("1.0.1"))
  expect parsed("0").is_same(parsed("0.00"))
}
