// Which parts and fasteners are off an appliance, and the order in which they may come and go.
import server/store
import ./guide { Count, Guide, Id, Part, Way }
import ./refusal { Refusal }
import ./tally { Move, Tally }

// What has been done to one part.
pub data Work {
  way: Way,    // The way by which it was reached.
  began: Int,  // Later work has a higher number.
  is_off: Bool = false,
  tallies: Map<Id, Tally> = Map(),  // Only the sets of fasteners that were touched are here.
}

pub fn Work.is_unfinished(self) -> Bool {
  claim result
    == (@is_off or any _, tally in @tallies { tally.removed > tally.counted_back + tally.replaced })

  @is_off or any _, tally in @tallies { not tally.are_all_in() }
}

// The way and the fasteners are this part's own. If it's off, as many are out as its guide lists.
pub spec fn Work.follows(self, part: Part) -> Bool {
  part.ways.has(@way)
    and (every name, tally in @tallies {
      part.fasteners.get(name) is some(fastener)
        and tally.count == fastener.count
        and tally.single_use == fastener.single_use
    })
    and if @is_off {
      every name, fastener in part.fasteners {
        @tallies.get(name) is some(tally) and tally.in_tray + tally.gone == fastener.count
      }
    }
}

pub type Appliance { pub readonly work: Map<Id, Work> = Map(), changes: Int = 0 }
  // Rule 2: unfinished work is never covered, so the way to it is still clear. The parts on that
  // way came off earlier, so the latest work can always be finished.
  claim every _, work in @work {
    if work.is_unfinished() {
      every blocker in work.way.blocked_by {
        @work.get(blocker) is some(outer) and outer.is_off and outer.began < work.began
      }
    }
  }
  claim every _, work in @work { work.began < @changes }

pub Appliance is store.Row

pub fn Appliance.new() -> Appliance { Appliance {} }

pub spec fn Appliance.follows(self, guide: Guide) -> Bool {
  every id, work in @work { guide.parts.get(id) is some(part) and work.follows(part) }
}

// Only the work on this part has changed, and it hasn't strayed from the part's guide.
pub spec fn Appliance.keeps_to(self, before: Appliance, id: Id, part: Part) -> Bool {
  (every other, work in @work {
    other == id or (before.work.get(other) is some(was) and identical(work, was))
  })
    and @work.get(id) is some(work)
    and (work.follows(part) or (before.work.get(id) is some(was) and not was.follows(part)))
}

pub fn Appliance.is_off(self, id: Str) -> Bool { @work.get(id) is some(work) and work.is_off }

pub fn Appliance.is_unfinished(self, id: Str) -> Bool {
  @work.get(id) is some(work) and work.is_unfinished()
}

pub fn Appliance.is_together(self) -> Bool {
  every _, work in @work { not work.is_unfinished() }
}

pub fn Appliance.is_clear(self, way: Way) -> Bool {
  way.blocked_by.all(blocker => @is_off(blocker))
}

// The unfinished parts, latest first, which is an order in which they can go back.
pub fn Appliance.way_back(self) -> List<Id> {
  @work.keys().filter(id => @is_unfinished(id)).sorted_by(id => -@work[id].began)
}

// Returns none for fasteners that were never touched.
pub fn Appliance.tally(self, id: Str, fastener: Str) -> Tally? {
  (try @work.get(id)).tallies.get(fastener)
}

// Returns the work on a part, to be changed and then recorded. Fails if the part is blocked.
fn Appliance.reach(self, id: Id, part: Part) -> Work {
  way = part.ways.first_where(each_way => @is_clear(each_way)) else {
    blocker = part.ways[0].blocked_by.first_where(other => not @is_off(other))
    fail Refusal.blocked(id, blocker else panic("a way that isn't clear has a blocker"))
  }

  earlier = @work.get(id) else return Work { way, began: @changes }
  if earlier.is_unfinished() { earlier } else { Work { ..earlier, way, began: @changes } }
}

// The way that's recorded for a part is one of its guide's, and is fixed while it's unfinished.
pub spec fn Appliance.keeps_true_way(self, before: Appliance, id: Id, part: Part) -> Bool {
  @work.get(id) is some(work)
    and if before.is_unfinished(id) {
      before.work.get(id)?.way == work.way
    } else {
      part.ways.has(work.way)
    }
}

pub spec fn Appliance.keeps_ways_of(self, before: Appliance) -> Bool {
  every id, was in before.work {
    if was.is_unfinished() { @work.get(id) is some(work) and work.way == was.way }
  }
}

// Returns the fasteners' new tally.
pub fn Appliance.move_fasteners(
  edit self,
  id: Id,
  part: Part,
  name: Id,
  move: Move,
  count: Count,
) -> Tally {
  claim if succeeds {
    any way in part.ways { (old self).is_clear(way) }
  }

  claim if succeeds {
    @tally(id, name) == result and @keeps_true_way(old self, id, part)
  }

  claim if succeeds { @keeps_to(old self, id, part) and @keeps_ways_of(old self) }
  claim if succeeds {
    part.fasteners.get(name) is some(fastener)
      and result.is_after((old self).tally(id, name) else Tally(fastener), move, count)
  }

  claim every other: Text { @is_off(other) == (old self).is_off(other) }
  claim every other: Id {
    every set: Id {
      (other, set) == (id, name) or @tally(other, set) == (old self).tally(other, set)
    }
  }

  claim if fails { identical(self, old self) }

  fastener = part.fasteners.get(name) else fail Refusal.unknown_fastener(id, name)
  var work = @reach(id, part)
  if work.is_off and move is not :lose { fail Refusal.part_is_off(id) }

  var tally = work.tallies.get(name) else Tally(fastener)
  tally.apply(move, count) catch e { fail Refusal.too_few(e.available) }
  work.tallies[name] = tally
  @work[id] = work
  @changes += 1
  tally
}

pub fn Appliance.remove(edit self, id: Id, part: Part) {
  claim succeeds == (old self).is_free(id, part)
  claim @keeps_ways_of(old self)
  claim if succeeds {
    @keeps_true_way(old self, id, part) and @keeps_to(old self, id, part)
  }

  claim every other: Id {
    every name: Id { @tally(other, name) == (old self).tally(other, name) }
  }

  claim if succeeds { @is_off(id) } else { identical(self, old self) }
  claim every other: Text { other == id or @is_off(other) == (old self).is_off(other) }

  var work = @reach(id, part)
  if work.is_off { fail Refusal.part_is_off(id) }
  for name, _ in part.fasteners {
    is_out = work.tallies.get(name) is some(tally) and tally.are_all_out()
    if not is_out { fail Refusal.still_fastened(id, name) }
  }

  work.is_off = true
  @work[id] = work
  @changes += 1
}

// The part is on, nothing blocks one of its ways in, and each of its fasteners has come out.
pub spec fn Appliance.is_free(self, id: Id, part: Part) -> Bool {
  not @is_off(id)
    and (any way in part.ways {
      every blocker in way.blocked_by { @is_off(blocker) }
    })
    and every name, _ in part.fasteners {
      @tally(id, name) is some(tally) and tally.in_tray + tally.gone == tally.count
    }
}

// The part stays unfinished until its fasteners are in too.
pub fn Appliance.refit(edit self, id: Id) {
  claim succeeds
    == ((old self).is_off(id)
      and every _, work in old @work { not (work.is_unfinished() and work.way.blocked_by.has(id)) })
  claim every other: Id {
    every name: Id { @tally(other, name) == (old self).tally(other, name) }
  }

  claim @keeps_ways_of(old self)
  claim every guide: Guide {
    if (old self).follows(guide) { @follows(guide) }
  }

  claim if succeeds { not @is_off(id) } else { identical(self, old self) }
  claim every other: Text { other == id or @is_off(other) == (old self).is_off(other) }

  if not @is_off(id) { fail Refusal.part_is_on(id) }
  for other, work in @work {
    if work.way.blocked_by.has(id) and work.is_unfinished() { fail Refusal.would_cover(id, other) }
  }

  @work[id].is_off = false
}
