test "a full tray spills into another, and an emptied compartment is used first" {
  var trays = Trays(2)
  for part in ["a", "b", "a", "c"] { trays.hold((part, "screws")) }
  expect trays.place(("a", "screws")) == Place { tray: 1, compartment: 1 }
  expect trays.place(("c", "screws")) == Place { tray: 2, compartment: 1 }

  for part in ["c", "a"] { trays.release((part, "screws")) }
  trays.hold(("b", "clips"))
  expect trays.place(("a", "screws")) is none
  expect trays.place(("b", "clips")) == Place { tray: 1, compartment: 1 }
  expect trays.place(("b", "screws")) == Place { tray: 1, compartment: 2 }
}

fn screws_of(parts: Str) -> List<Label> {
  var labels = List<Label>()
  for part in parts.words() { labels.push((part, "screws")) }
  labels
}

// In "a b -a =a", steps put in the screws of a and b and take out a's, and then a correction leaves
// just a's. Returns whose are in each compartment, with a dot for one that's empty.
fn picture_after(script: Str) -> Text {
  var trays = Trays(2), reported = Map<Label, Place>()
  for word in script.words() {
    if word.strip_prefix("=") is some(parts) {
      _ = trays.hold_only(Set.of(screws_of(parts.replace(",", " "))), reported)
      continue
    }

    label: Label = (word.trim_prefix("-"), "screws")
    trays.hold(label)
    reported[label] = trays.place(label) else panic("it's held")
    if word.starts_with("-") { trays.release(label) }
  }

  trays.contents.map(label => "{label?.0 else "."}").join(" ")
}

test "sets that stay keep their compartments, and the others free theirs" {
  expect picture_after("a b c =c,b") == ". b c"
}

test "a returning set gets the compartment that it last had, even one that has just been freed" {
  expect picture_after("a -a b a -a c -b") == ". c"
  expect picture_after("a -a b a -a c -b =a") == ". a"
  expect picture_after("a b c -c =c") == ". . c"
}

test "a set whose compartment is taken waits until the others have theirs back" {
  expect picture_after("b a -a c -b =c,b,a") == "b c a"
}

test "of the sets that last had one compartment, the first by part and then fastener gets it" {
  by_name: List<Label> = [("a", "z-2"), ("a", "z_1"), ("a-b", "a"), ("a0", "a")]
  var trays = Trays(12)
  for label in by_name.reversed() {
    trays.hold(label)
    trays.release(label)
  }

  reported = Map.of(by_name, label => (label, Place { tray: 1, compartment: 1 }))
  expect trays.hold_only(Set.of(by_name.reversed()), reported) == by_name
  for at, label in by_name { expect trays.place(label)?.compartment == at + 1 }
}

test "the compartment that a set last had may be a correction's or a step's, whichever is later" {
  expect picture_after("a -a b =a,b = =a") == ". a"
  expect picture_after("b a = a -a =a") == "a ."
}
