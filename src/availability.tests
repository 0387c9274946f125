// Reads a picture such as ".x|xx", in which x is a release that has the item, a dot is one that
// lacks it, and a bar begins a new branch.
fn of(picture: Str) -> Availability? {
  var branches = List<Branch>(), has = List<Bool>(), minor: u64 = 0
  for mark in picture.bytes {
    if mark == '|' {
      minor += 1
    } else {
      branches.push(Branch { major: 1, minor })
      has.push(mark == 'x')
    }
  }

  Availability.of(branches, has)
}

test "an item that the newest release lacks has no availability" {
  expect of(each("", ".", "xx|x.")) is none
}

test "an item is introduced where its unbroken run begins" {
  expect of("xx|x") == Availability { introduced: 0 }
  expect of("..|xx|x") == Availability { introduced: 2 }
  expect of("..|.xx") == Availability { introduced: 3 }
}

test "backports are apart from the main introduction" {
  expect of(".x|xx") == Availability { introduced: 2, backports: [1] }
  expect of(".xx|..|.x|x") == Availability { introduced: 7, backports: [1, 6] }
  expect of(".x|.x") == Availability { introduced: 3, backports: [1] }
}

test "an item that returned counts from its return" {
  expect of("xx|.|x") == Availability { introduced: 3, earlier: [Span { first: 0, last: 1 }] }
  expect of("x.x|x") == Availability { introduced: 2, earlier: [Span { first: 0, last: 0 }] }
}

test "a backport that was reverted doesn't promise the rest of its branch" {
  expect of(".x.|x") == Availability { introduced: 3, earlier: [Span { first: 1, last: 1 }] }
}

expect is_implied([true, true], [false, true])
expect not is_implied([false, true], [true, true])
