// Reads the file that lists one release's public names, and the moves that were made in it.
import ./names

pub type Status = absent | available | deprecated

// `kept NAME` is a move from a name to itself.
pub data Move { from: Text, to: Text, line_number: Int }

pub data Listing { items: Map<Text, Status> = Map(), moves: List<Move> = [] }

pub data BadLine { line_number: Int, reason: Text }

pub fn Listing.parse(text: Str) -> Listing {
  var listing = Listing {}
  for index, whole_line in text.trim_prefix("\u{feff}").lines() {
    line = whole_line.cut('#').0.trim()
    line_number = index + 1
    match line.words().list() {
      [] => {}
      ["moved", from, "->", to] => listing.add_move(Move { from, to, line_number })
      ["moved", ..] => fail BadLine { line_number, reason: "expected: moved OLD -> NEW" }
      ["kept", name] => listing.add_move(Move { from: name, to: name, line_number })
      else => listing.add_signature(line, line_number)
    }
  }

  listing
}

fn Listing.add_move(edit self, take move: Move) {
  line_number = move.line_number
  for name in [move.from[..], move.to[..]] {
    if not names.is_valid(name) {
      fail BadLine { line_number, reason: "'{name}' isn't a name" }
    }
  }

  if (names.parameter_in(move.from) is none) != (names.parameter_in(move.to) is none) {
    fail BadLine { line_number, reason: "a parameter can only move to or from a parameter" }
  }

  if @moves.any(other => other.to == move.to) {
    fail BadLine { line_number, reason: "another move already leads to {move.to}" }
  }

  @moves.push(move)
}

// Adds the items of a line such as `shapes.area(shape, exact deprecated) deprecated`.
fn Listing.add_signature(edit self, line: Str, line_number: Int) {
  (signature, status) = split_status(line)
  (before, after) = signature.cut('(')
  name = before.trim()
  if not names.is_dotted(name) {
    fail BadLine { line_number, reason: "'{name}' isn't a name" }
  }

  @add_item(name, status)

  rest = after else return
  parameters = rest.strip_suffix(")")
    else fail BadLine { line_number, reason: "expected the line to end with ) or ) deprecated" }

  for entry in parameters.split(',') {
    (parameter, parameter_status) = split_status(entry.trim())
    if parameter is "" | "*" | "/" { continue }
    if not names.is_parameter(parameter) {
      fail BadLine { line_number, reason: "'{parameter}' isn't a parameter's name" }
    }

    @add_item(names.of_parameter(name, parameter), parameter_status)
  }
}

// Overloads may list an item several times. It's deprecated only if all of them say so.
fn Listing.add_item(edit self, name: Str, status: Status) {
  edit known = @items.get_or_insert(name, status)
  if status is :available { known = :available }
}

fn split_status(text: Str) -> (Str, Status) {
  if text.strip_suffix("deprecated") is some(rest) and rest.trim_end() != rest {
    (rest.trim_end(), :deprecated)
  } else {
    (text, :available)
  }
}
