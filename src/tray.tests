test "a full tray spills into another, and an emptied compartment is used first" {
  var trays = Trays(2)
  for part in ["a", "b", "a", "c"] { trays.hold((part, "screws")) }
  expect trays.place(("a", "screws")) == Place { tray: 1, compartment: 1 }
  expect trays.place(("c", "screws")) == Place { tray: 2, compartment: 1 }

  for part in ["c", "a"] { trays.release((part, "screws")) }
  trays.hold(("b", "clips"))
  expect trays.place(("a", "screws")) is none
  expect trays.place(("b", "clips")) == Place { tray: 1, compartment: 1 }
  expect trays.place(("b", "screws")) == Place { tray: 1, compartment: 2 }
}

fn screws_of(parts: Str) -> List<Label> {
  var labels = List<Label>()
  for part in parts.words() { labels.push((part, "screws")) }
  labels
}

// In "a b -a", the screws of a and b go in, and then a's come out.
fn trays_after(script: Str) -> Trays {
  var trays = Trays(2)
  for word in script.words() {
    if word.strip_prefix("-") is some(part) {
      trays.release((part, "screws"))
    } else {
      trays.hold((word, "screws"))
    }
  }

  trays
}

// The part whose fasteners are in each compartment, or a dot for one that's empty.
fn Trays.picture(self) -> Text { @contents.map(label => "{label?.0 else "."}").join(" ") }

test "sets that stay keep their compartments, and the others free theirs" {
  var trays = trays_after("a b c")
  expect trays.hold_only(Set.of(screws_of("c b"))).is_empty() and trays.picture() == ". b c"
}

test "a returning set gets the compartment that it last had, even one that has just been freed" {
  var trays = trays_after("a -a b a -a c -b")
  expect trays.picture() == ". c"
  expect trays.hold_only(Set.of(screws_of("a"))) == screws_of("a") and trays.picture() == ". a"
}

test "a set whose compartment is taken waits until the others have theirs back" {
  var trays = trays_after("b a -a c -b")
  expect trays.hold_only(Set.of(screws_of("c b a"))) == screws_of("a b")
  expect trays.picture() == "b c a"
}

test "of the sets that last had one compartment, the first by part and then fastener gets it" {
  by_name: List<Label> = [("a", "z-2"), ("a", "z_1"), ("a-b", "a"), ("a0", "a")]
  var trays = Trays(12)
  for label in by_name.reversed() {
    trays.hold(label)
    trays.release(label)
  }

  expect trays.hold_only(Set.of(by_name.reversed())) == by_name
  for at, label in by_name { expect trays.place(label)?.compartment == at + 1 }
}

test "a set remembers a compartment that it was given on its return" {
  var trays = trays_after("a -a b")
  for parts in ["a b", "", "a"] { _ = trays.hold_only(Set.of(screws_of(parts))) }
  expect trays.picture() == ". a"
}
