// Whether putting a part back would bury a target. A target counts even if nobody has touched it,
// and even if other parts lie between the two.
import ./appliance { Appliance }
import ./guide { Guide, Id, Part }

// The part would still have a clear way in, with `cover` back on.
spec fn stays_open(appliance: Appliance, part: Part, cover: Id) -> Bool {
  any way in part.ways {
    every blocker in way.blocked_by { blocker != cover and appliance.is_off(blocker) }
  }
}

// `cover` is in front of this part, with at most `depth` others between them, and none of those
// would have a clear way in either.
spec fn is_buried(guide: Guide, appliance: Appliance, id: Id, cover: Id, depth: Int) -> Bool {
  decreases depth

  guide.parts.get(id) is some(part)
    and not stays_open(appliance, part, cover)
    and any way in part.ways {
      any blocker in way.blocked_by {
        blocker == cover or (depth > 0 and is_buried(guide, appliance, blocker, cover, depth - 1))
      }
    }
}

pub spec fn buries_none(guide: Guide, appliance: Appliance, targets: [Id], cover: Id) -> Bool {
  opaque

  every target in targets {
    every depth: Size { not is_buried(guide, appliance, target, cover, depth) }
  }
}

pub fn target_behind(guide: Guide, appliance: Appliance, targets: [Id], cover: Id) -> Id? {
  claim if result is none { buries_none(guide, appliance, targets, cover) }

  var seen = Set<Id>()
  for at, target in targets {
    invariant every done in targets[..at] { seen.has(done) }
    invariant is_searched(guide, appliance, cover, seen, [])

    var pending: List<Id> = [target]
    while pending.pop() is some(id) {
      invariant every done in targets[..at] { seen.has(done) }
      invariant seen.has(target) or pending.has(target)
      invariant is_searched(guide, appliance, cover, seen, pending)

      if not seen.add(id) { continue }
      ways = guide.parts[id].ways
      if ways.any(way => appliance.is_clear(way) and not way.blocked_by.has(cover)) { continue }
      if ways.any(way => way.blocked_by.has(cover)) { return target }
      for way in ways { pending.extend(way.blocked_by) }
    }
  }

  prove every target in targets {
    every depth: Size { not is_buried(guide, appliance, target, cover, depth) }
  } by {
    searched_parts_are_not_buried(guide, appliance, cover, seen, depth)
  }

  none
}

// Each part that was seen stays open, or else is blocked only by parts that were seen or will be.
spec fn is_searched(
  guide: Guide,
  appliance: Appliance,
  cover: Id,
  seen: Set<Id>,
  pending: [Id],
) -> Bool {
  every id in seen {
    guide.parts.get(id) is some(part)
      and (stays_open(appliance, part, cover) or every way in part.ways {
        every blocker in way.blocked_by {
          blocker != cover and (seen.has(blocker) or pending.has(blocker))
        }
      })
  }
}

proof fn searched_parts_are_not_buried(
  guide: Guide,
  appliance: Appliance,
  cover: Id,
  seen: Set<Id>,
  depth: Int,
) {
  require is_searched(guide, appliance, cover, seen, [])
  decreases depth

  claim every id in seen { not is_buried(guide, appliance, id, cover, depth) }

  if depth > 0 {
    searched_parts_are_not_buried(guide, appliance, cover, seen, depth - 1)
  }
}
