// Release numbers, such as 1.4.7.

pub type Version {
  // As the maintainers spell it, without a leading v.
  pub readonly label: Text,
  // Without trailing zeros, so that 1.2 and 1.2.0 have the same numbers. Compare versions by these.
  pub readonly numbers: List<u64>,
}

pub fn Version.parse(text: Str) -> Version? {
  label = text.trim_prefix("v")
  var numbers = List<u64>()
  for part in label.split('.') { numbers.push(try part.to_u64()) }
  while numbers.last() == 0 { _ = numbers.pop() }
  Version { label, numbers }
}

pub fn Version.is_before(self, other: Version) -> Bool { @numbers < other.numbers }

pub fn Version.is_same(self, other: Version) -> Bool { @numbers == other.numbers }

// The releases that share their first two numbers.
pub data Branch { major: u64, minor: u64 }

pub fn Version.branch(self) -> Branch {
  Branch { major: @numbers.get(0) else 0, minor: @numbers.get(1) else 0 }
}
