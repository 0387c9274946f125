fn items_of(text: Str) -> Text {
  Listing.parse(text).items.map((name, status) => "{name}={status.name}").join(" ")
}

test "each name and each parameter is an item" {
  expect items_of("\u{feff}# 1.0\r\na.B\r\n\r\na.f(x, /, *, **rest)  # why\n")
    == "a.B=available a.f=available a.f(x)=available a.f(**rest)=available"
}

test "names and parameters are deprecated separately" {
  expect items_of("a.f(x deprecated)\na.g(deprecated) deprecated")
    == "a.f=available a.f(x)=deprecated a.g=deprecated a.g(deprecated)=available"
  expect items_of("a.is_deprecated") == "a.is_deprecated=available"
}

test "overloads are merged" {
  expect items_of("a.f(x) deprecated\na.f(y)\na.f() deprecated")
    == "a.f=available a.f(x)=available a.f(y)=available"
}

test "moves are read" {
  expect Listing.parse("moved a.f -> b.g\nkept a.f").moves == [
    Move { from: "a.f", to: "b.g", line_number: 1 },
    Move { from: "a.f", to: "a.f", line_number: 2 },
  ]
}

test "a bad line is refused with its number" {
  line = each(
    "a.f(x",
    "a.f(x=1)",
    "a.f(x) gone",
    "a f",
    `a."""`,
    "moved a.f",
    "moved a.f -> a.g(x)",
    "moved a.f -> 1",
    "moved a.g -> b",
  )

  expect Listing.parse("moved a -> b\n{line}") fails BadLine { line_number: 2, .. }
}

test "only valid names come out of any text" (text: Text) {
  listing = Listing.parse(text) catch BadLine { .. } { return }
  expect listing.items.all((name, _) => names.is_valid(name))
}
