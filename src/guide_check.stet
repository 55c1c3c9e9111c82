// Finds the mistakes in a guide that would leave a technician stranded.
import ./guide { Guide, Id }

pub type Flaw =
  | unknown_part(Id)
  | unknown_seal(Id)
  | unknown_test(Id)
  | repeated_way(part: Id)
  | out_of_reach(part: Id)

pub fn Flaw.message(self) -> Text {
  match self {
    :unknown_part(id) => "A way is blocked by {id}, which isn't one of the guide's parts."
    :unknown_seal(id) => "{id} isn't one of the guide's seals."
    :unknown_test(id) => "{id} isn't one of the guide's tests."
    :repeated_way(part) => "Two ways in to {part} have the same name."
    :out_of_reach(part) =>
      "{part} can never be reached, because parts block each other in a circle."
  }
}

pub fn first_flaw(guide: Guide) -> Flaw? {
  for id, part in guide.parts {
    for way in part.ways {
      if part.ways.count(other => other.name == way.name) > 1 { return :repeated_way(id) }
      for blocker in way.blocked_by {
        if not guide.parts.has(blocker) { return :unknown_part(blocker) }
      }
    }

    for seal in part.seals {
      if not guide.seals.has(seal) { return :unknown_seal(seal) }
    }

    for test in part.tests {
      if not guide.tests.has(test) { return :unknown_test(test) }
    }
  }

  for _, seal in guide.seals {
    if not guide.tests.has(seal.test) { return :unknown_test(seal.test) }
  }

  reachable = reachable_parts(guide)
  for id, _ in guide.parts {
    if not reachable.has(id) { return :out_of_reach(id) }
  }

  none
}

// Strips the appliance of all that will come off. A circle is fine if something leads into it, as
// when either of two parts can be reached from its own side or past the other.
fn reachable_parts(guide: Guide) -> Set<Id> {
  var off = Set<Id>()
  loop {
    size_before = off.size
    for id, part in guide.parts {
      if off.has(id) { continue }
      if part.ways.any(way => way.blocked_by.all(blocker => off.has(blocker))) { off.add(id) }
    }

    if off.size == size_before { return off }
  }
}
