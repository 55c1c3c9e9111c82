// Finds the mistakes in a guide that would leave a technician stranded.
import ./guide { Guide, Id, Part }

pub type Flaw =
  | unknown_part(Id)
  | unknown_seal(Id)
  | unknown_test(Id)
  | repeated_way(part: Id)
  | out_of_reach(part: Id)

pub fn Flaw.message(self) -> Text {
  match self {
    :unknown_part(id) => "A way is blocked by {id}, which isn't one of the guide's parts."
    :unknown_seal(id) => "{id} isn't one of the guide's seals."
    :unknown_test(id) => "{id} isn't one of the guide's tests."
    :repeated_way(part) => "Two ways in to {part} have the same name."
    :out_of_reach(part) =>
      "{part} can never be reached, because parts block each other in a circle."
  }
}

// It defines each name that it uses, and each of its parts can be reached.
pub spec fn is_sound(guide: Guide) -> Bool {
  (every _, part in guide.parts { is_well_named(guide, part) })
    and (every _, seal in guide.seals { guide.tests.has(seal.test) })
    and every stuck: Set<Id> { stuck.is_empty() or not is_deadlock(guide, stuck) }
}

spec fn is_well_named(guide: Guide, part: Part) -> Bool {
  (every way in part.ways {
    part.ways.count(other => other.name == way.name) <= 1
      and every blocker in way.blocked_by { guide.parts.has(blocker) }
  })
    and (every seal in part.seals { guide.seals.has(seal) })
    and every test in part.tests { guide.tests.has(test) }
}

// None of these parts can come off first, since each way in to each is blocked by one of them.
spec fn is_deadlock(guide: Guide, stuck: Set<Id>) -> Bool {
  every id in stuck {
    guide.parts.get(id) is some(part) and every way in part.ways {
      any blocker in way.blocked_by { stuck.has(blocker) }
    }
  }
}

// Lets a proof know, inside a change to the store, that the guide was checked before it.
pub type Checked { sound: Guide }
  claim is_sound(@sound)

pub fn Checked.guide(self) -> read Guide {
  claim is_sound(result)

  @sound
}

pub type Verdict = sound(Checked) | flawed(Flaw)

pub fn judge(guide: Guide) -> Verdict {
  if first_flaw(guide) is some(flaw) { :flawed(flaw) } else { :sound(Checked { sound: guide }) }
}

fn first_flaw(guide: Guide) -> Flaw? {
  claim if result is none { is_sound(guide) }

  for id, part in guide.parts {
    if naming_flaw(guide, id, part) is some(flaw) { return flaw }
  }

  for _, seal in guide.seals {
    if not guide.tests.has(seal.test) { return :unknown_test(seal.test) }
  }

  reachable = reachable_parts(guide)
  for id, _ in guide.parts {
    if not reachable.has(id) { return :out_of_reach(id) }
  }

  none
}

fn naming_flaw(guide: Guide, id: Id, part: Part) -> Flaw? {
  claim (result is none) == is_well_named(guide, part)

  for way in part.ways {
    if part.ways.count(other => other.name == way.name) > 1 { return :repeated_way(id) }
    for blocker in way.blocked_by {
      if not guide.parts.has(blocker) { return :unknown_part(blocker) }
    }
  }

  for seal in part.seals {
    if not guide.seals.has(seal) { return :unknown_seal(seal) }
  }

  for test in part.tests {
    if not guide.tests.has(test) { return :unknown_test(test) }
  }

  none
}

// Strips the appliance of all that will come off. A circle is fine if something leads into it, as
// when either of two parts can be reached from its own side or past the other.
fn reachable_parts(guide: Guide) -> Set<Id> {
  claim every stuck: Set<Id> {
    if is_deadlock(guide, stuck) {
      every id in stuck { not result.has(id) }
    }
  }

  var off = Set<Id>()
  loop {
    size_before = off.size
    for id, part in guide.parts {
      if off.has(id) { continue }
      if part.ways.any(way => way.blocked_by.all(blocker => off.has(blocker))) { off.add(id) }
    }

    if off.size == size_before { return off }
  }
}
