// Release numbers, such as 1.4.7.

pub type Version {
  // As the maintainers spell it, without a leading v.
  pub readonly label: Text,
  // Without trailing zeros, so that 1.2 and 1.2.0 have the same numbers. Compare versions by these.
  pub readonly numbers: List<u64>,
}
  claim @numbers.last() != 0

// The number at a place, counting from the left. Those that aren't written are 0.
pub spec fn Version.number(self, place: Int) -> Int { @numbers.get(place) else 0 }

pub fn Version.parse(text: Str) -> Version? {
  spec parts = text.trim_prefix("v").parts('.')
  claim (result is not none) == every part in parts { is_number(part) }
  claim if result is some(parsed) {
    parsed.label == text.trim_prefix("v")
      and parsed.numbers.size <= parts.size
      and every place, part in parts { parsed.number(place) == value_of_digits(part, 10) }
  }

  label = text.trim_prefix("v")
  var numbers = List<u64>()
  for part in label.split('.').list() { numbers.push(try part.to_u64()) }

  while numbers.last() == 0 { _ = numbers.pop() }
  Version { label, numbers }
}

spec fn is_number(part: [u8]) -> Bool {
  part.size > 0
    and (every byte in part { '0' <= byte <= '9' })
    and value_of_digits(part, 10) < 1 << 64
}

pub fn Version.is_before(self, other: Version) -> Bool {
  // The first place at which the numbers differ decides.
  claim result == any place in 0..other.numbers.size {
    @number(place) < other.number(place)
      and every earlier in 0..place { @number(earlier) == other.number(earlier) }
  }

  @numbers < other.numbers
}

pub fn Version.is_same(self, other: Version) -> Bool {
  claim result == every place in 0..max(@numbers.size, other.numbers.size) {
    @number(place) == other.number(place)
  }

  @numbers == other.numbers
}

// The releases that share their first two numbers.
pub data Branch { major: u64, minor: u64 }

pub fn Version.branch(self) -> Branch {
  claim result.major == @number(0) and result.minor == @number(1)

  Branch { major: @numbers.get(0) else 0, minor: @numbers.get(1) else 0 }
}

pub proof fn versions_have_one_order(a: Version, b: Version, c: Version) {
  claim not (a.is_before(b) and b.is_before(a))
  claim a.is_same(b) == not (a.is_before(b) or b.is_before(a))
  claim if a.is_before(b) and b.is_before(c) { a.is_before(c) }
}

// In version order, no release of another branch comes between two of one branch.
pub proof fn branches_are_unbroken(a: Version, b: Version, c: Version) {
  require a.is_before(b), b.is_before(c), a.branch() == c.branch()

  claim b.branch() == a.branch()
}
