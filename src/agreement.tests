// Reads a vote such as "a1=x": the builder a1, of the organization a, got the file x.
fn vote_of(word: Str) -> Vote {
  Vote { builder: word[..2], organization: word[..1], file: word[3..] }
}

fn tally_of(required: Required, votes: Str) -> Tally {
  var tally = Tally(required)
  for word in votes.words() { expect tally.cast(vote_of(word)) }
  tally
}

expect tally_of(2, each("", "a1=x", "a1=x b1=y")).status() == :pending
expect tally_of(2, "a1=x b1=x").status() == :confirmed("x")
expect tally_of(3, "a1=x b1=x").status() == :pending
expect tally_of(3, "a1=x b1=x c1=x").status() == :confirmed("x")

test "an organization counts once" {
  expect tally_of(2, "a1=x a2=x a3=x a1=x").status() == :pending
  expect tally_of(2, "a1=y a2=y a3=y b1=x c1=x").status() == :confirmed("x")
}

test "two agreed files are a dispute, even if one has more support" {
  expect tally_of(2, "a1=x b1=x c1=x d1=y e1=y").status() == :disputed
}

test "an organization whose builders disagree counts for each of their files" {
  expect tally_of(2, "a1=x b1=x a2=y c1=y").status() == :disputed
}

test "a new vote replaces the builder's old one" {
  expect tally_of(2, "a1=x b1=y b1=x").status() == :confirmed("x")
  expect tally_of(2, "a1=x a1=y b1=x").status() == :pending
  expect tally_of(2, "a1=x a1=y").files() == ["y"]
}

test "a vote for an agreed file is final" {
  var tally = tally_of(2, "a1=x b1=x c1=y d1=y d1=y e1=z")
  expect not tally.cast(vote_of("d1=x"))
  for builder in ["c1", "e1"] { tally.withdraw(builder) }
  expect tally == tally_of(2, "a1=x b1=x c1=y d1=y")
}

// Six builders from four organizations each upload one of two files, or nothing.
test "every outcome matches a count by hand" {
  required = each(2, 3)
  var votes = "", backers = Map<Text, Set<u8>>()
  for builder in ["a1", "b1", "a2", "c1", "b2", "d1"] {
    file = each("x", "y", "")
    if file == "" { continue }
    votes.add("{builder}={file} ")
    backers.get_or_insert(file, Set()).add(builder[0])
  }

  expected: Status = match backers.filter((_, names) => names.size >= required).keys() {
    [] => :pending
    [only] => :confirmed(only)
    else => :disputed
  }

  expect tally_of(required, votes).status() == expected
}

fn ruling_for(chosen: Str, rejected: Str) -> Settlement {
  files: List<Text> = rejected.words().map(file => "{file}")
  Settlement { chosen, rejected: files, reason: "", maintainer: "mia", at: Moment.epoch() }
}

test "a settlement has to name exactly the agreed files" {
  var tally = tally_of(2, "a1=x b1=x c1=y d1=y e1=z")
  (chosen, rejected) = each(("z", "x y"), ("x", ""), ("x", "z"), ("x", "y z"), ("x", "x y"))
  expect not tally.settle(ruling_for(chosen, rejected)) and tally.status() == :disputed
  expect tally.settle(ruling_for("y", "x")) and tally.status() == :confirmed("y")
}

test "a dispute can't be settled before it arises" {
  var tally = tally_of(2, each("a1=x c1=y", "a1=x b1=x c1=y"))
  expect not tally.settle(ruling_for("x", each("", "y")))
}
