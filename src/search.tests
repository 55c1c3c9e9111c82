import ./guide { Fastener, Part }
import ./plan { Plan }
import ./repair { Repair }
import ./samples {
  Few, Mask, Sketch, after, behind, drawn, guide_of, lid_off, named, steps, washer,
}
import ./step { OnPart }

fn washer_route(script: Str) -> Text {
  repair = after(washer(), script)
  best_route(washer(), repair.appliance, repair.targets).parts.join(" ")
}

expect washer_route("add_target pump") == "lid rear-panel pump"
expect washer_route("add_target lid, {lid_off}") == ""

test "a seized screw is avoided, unless there's no way round it" {
  seized = "add_target pump, {lid_off}, seize rear-panel screws 1"
  expect washer_route(seized) == "door front-panel pump"
  expect washer_route("{seized}, free rear-panel screws 1") == "rear-panel pump"
  expect washer_route("{seized}, add_target heater") == "rear-panel pump heater"
}

test "two targets share a way that neither would take alone, if there's time to find it" {
  guide = guide_of([
    ("left", behind("", 3)),
    ("right", behind("", 3)),
    ("top", behind("", 5)),
    ("a", behind("left|top")),
    ("b", behind("right|top")),
  ])
  expect best_route(guide, Appliance(), ["a"]).parts == ["left", "a"]
  expect best_route(guide, Appliance(), ["a", "b"])
    == Route { parts: ["top", "a", "b"], is_best: true }
  expect best_route(guide, Appliance(), ["a", "b"], effort: 1)
    == Route { parts: ["left", "a", "right", "b"], is_best: false }
}

fn is_exposed(guide: Guide, id: Id, off: [Id]) -> Bool {
  guide.parts[id].ways.any(way => way.blocked_by.all(blocker => off.has(blocker)))
}

fn can_all_come_off(guide: Guide, ids: [Id], already_off: [Id] = []) -> Bool {
  var off = List<Id>()
  for _ in ids {
    off = ids.filter(id => is_exposed(guide, id, already_off + off))
  }

  off.size == ids.size
}

test "no set of parts is quicker than the route" (sketches: [Sketch; 6], wanted: Mask) {
  (guide, targets) = (drawn(sketches), named(wanted))
  route = best_route(guide, Appliance(), targets)
  expect route.is_best

  for parts in [route.parts, best_route(guide, Appliance(), targets, effort: 0).parts] {
    expect targets.all(target => parts.has(target))
    for at, id in parts {
      expect is_exposed(guide, id, parts[..at]) and not parts[..at].has(id)
    }
  }

  for mask in 0..64 {
    rival = named(mask)
    if targets.all(target => rival.has(target)) and can_all_come_off(guide, rival) {
      expect route.parts.sum(id => guide.parts[id].minutes)
        <= rival.sum(id => guide.parts[id].minutes)
    }
  }
}

// What has happened to a part before the plan is asked for.
data History { seized: Few, is_opened: Bool }

// A drawn appliance that's part of the way through a repair.
data Bench {
  guide: Guide,
  repair: Repair = Repair(12),
  off: List<Id> = [],
  seized: Map<Id, Int> = Map(),
}

fn Bench.report(edit self, script: Str) {
  for step in steps(script) { _ = @repair.apply(@guide, step) }
}

fn Bench.stuck(self, id: Id) -> Int { @seized.get(id) else 0 }

fn Bench.take_off(edit self, id: Id) {
  for name, fastener in copy @guide.parts[id].fasteners {
    stuck = if name == "screws" { @stuck(id) } else { 0 }
    if stuck > 0 { @report("drill_out {id} {name} {stuck}") }
    if stuck < fastener.count { @report("unfasten {id} {name} {fastener.count - stuck}") }
  }

  @report("remove {id}")
  @off.push(id)
}

// Strips the appliance and rebuilds it, so that screws can seize however deep they are. Then takes
// off the opened parts that can be reached.
fn half_open(guide: Guide, histories: [History; 6]) -> Bench {
  var bench = Bench { guide }
  for id, _ in guide.parts { bench.take_off(id) }
  for seal in bench.repair.checklist.broken_seals.keys() { bench.report("fit_seal {seal}") }
  for at, history in reverse histories {
    id = bench.off.pop() else panic("each part is off")
    bench.report("refit {id}")
    fasteners = guide.parts.value_at(at).fasteners
    if fasteners.has("clip") { bench.report("fasten_new {id} clip 1") }
    screws = fasteners.get("screws") else continue
    bench.report("fasten {id} screws {screws.count}")
    bench.seized[id] = min(history.seized, screws.count)
    if history.seized > 0 { bench.report("seize {id} screws {bench.stuck(id)}") }
  }

  for at, history in histories {
    id = guide.parts.key_at(at)
    if history.is_opened and is_exposed(guide, id, bench.off) { bench.take_off(id) }
  }

  bench
}

// How many marks it takes lifting, how many screws it takes drilling out, and how many minutes.
type Cost = (Int, Int, Int)

fn Bench.cost_of_plan(self, targets: [Id]) -> Cost {
  var repair = copy @repair
  for part in targets { _ = repair.apply(@guide, :add_target(OnPart { part })) }

  plan = Plan(@guide, repair)
  expect plan.is_best

  var lifted = 0, drilled = 0, minutes = 0
  for it in plan.steps {
    if it.step is :allow_off(_) { lifted += 1 }
    if it.step is :drill_out(on) { drilled += on.count }
    if it.step is :remove(on) { minutes += @guide.parts[on.part].minutes }
  }

  (lifted, drilled, minutes)
}

fn expect_cheapest_plans(guide: Guide, histories: [History; 6], wanted: Mask, marked: [Id]) {
  var bench = half_open(guide, histories)
  for id in marked { bench.report("leave_on {id}") }

  rivals = List
    .filled_by(64, mask => named(mask).filter(id => not bench.off.has(id)))
    .filter(ids => can_all_come_off(guide, ids, bench.off))

  // A lone target leaves the most choice.
  for targets in List.filled_by(6, at => named(1 << at)) + [named(wanted)] {
    costs = rivals
      .filter(ids => targets.all(id => ids.has(id) or bench.off.has(id)))
      .map(
        ids => (
          ids.count(id => marked.has(id)),
          ids.sum(id => bench.stuck(id)),
          ids.sum(id => Int(guide.parts[id].minutes)),
        )
      )
    expect costs.min() == bench.cost_of_plan(targets)
  }
}

test "from a half-open state, no set of parts takes less drilling, or as little and less time" (
  sketches: [Sketch; 6],
  histories: [History; 6],
  wanted: Mask,
) {
  expect_cheapest_plans(drawn(sketches), histories, wanted, [])
}

test "no set of parts has fewer that are marked, or as few and less drilling or time" (
  sketches: [Sketch; 6],
  histories: [History; 6],
  wanted: Mask,
  marked: Mask,
) {
  expect_cheapest_plans(drawn(sketches), histories, wanted, named(marked))
}

test "a search that's cut short still goes round the marked parts, if anything can" (
  sketches: [Sketch; 6],
  marked: Mask,
) {
  (guide, left_on) = (drawn(sketches), named(marked))
  rivals =
    List.filled_by(64, mask => named(mask & ~marked)).filter(ids => can_all_come_off(guide, ids))
  for wanted in 0..64 {
    targets = named(wanted)
    parts = best_route(guide, Appliance(), targets, left_on, effort: 0).parts
    expect parts.all(id => not left_on.has(id)) == rivals.any(ids => targets.all(id => ids.has(id)))
  }
}

test "wherever a search is cut short, each marked part that it takes off is needed" (
  sketches: [Sketch; 6],
  marked: Mask,
) {
  (guide, left_on) = (drawn(sketches), named(marked))
  rivals = List.filled_by(64, mask => named(mask)).filter(ids => can_all_come_off(guide, ids))
  for wanted in 0..64 {
    targets = named(wanted)
    ways_to_finish = rivals.filter(ids => targets.all(id => ids.has(id)))
    for effort in [0, 10, 40] {
      parts = best_route(guide, Appliance(), targets, left_on, effort).parts
      expect ways_to_finish.has(parts.sorted())
      for at, id in parts { expect is_exposed(guide, id, parts[..at]) }

      // Any way that lifts only marks which this one does has to lift them all.
      lifted = parts.filter(id => left_on.has(id))
      for ids in ways_to_finish {
        needed = ids.filter(id => left_on.has(id))
        if needed.all(id => lifted.has(id)) { expect needed.size == lifted.size }
      }
    }
  }
}

test "of two ways that need drilling, the one with fewer seized screws wins, and then the quicker" {
  (left_seized, right_seized) = (each(0..=3), each(0..=3))
  var left = behind("", 1), right = behind("", 2)
  left.fasteners["screws"] = Fastener { part_number: "S", count: 3 }
  right.fasteners = left.fasteners

  var bench = Bench {
    guide: guide_of([("right", right), ("left", left), ("core", behind("right|left"))]),
  }

  for _ in 0..left_seized { bench.report("seize left screws 1") }
  for _ in 0..right_seized { bench.report("seize right screws 1") }
  expect bench.cost_of_plan(["core"])
    == if left_seized <= right_seized { (0, left_seized, 2) } else { (0, right_seized, 3) }
}

test "the longest way round that a guide can have is still taken before one screw is drilled" {
  var hatch = behind("")
  hatch.fasteners["screws"] = Fastener { part_number: "S", count: 1 }
  var parts: List<(Id, Part)> = [
    ("hatch", hatch),
    ("core", behind("hatch|497")),
    ("0", behind("", 1_000)),
  ]
  for at in 1..498 { parts.push(("{at}", behind("{at - 1}", 1_000))) }

  guide = guide_of(parts)
  route = best_route(guide, after(guide, "seize hatch screws 1").appliance, ["core"])
  expect route.is_best and route.parts.size == 499
}

test "all the drilling that a guide can have is still done before one mark is lifted" {
  var parts: List<(Id, Part)> = [("hatch", behind("")), ("core", behind("hatch|497"))]
  var seizures = List<Text>()
  for at in 0..498 {
    var part = behind("", 1_000)
    for set in 0..16 {
      part.fasteners["{set}"] = Fastener { part_number: "S", count: 1_000 }
      seizures.push("seize {at} {set} 1000")
    }

    parts.push(("{at}", part))
  }

  // The screws can only be found seized while they're in reach, so the parts are chained afterward.
  var guide = guide_of(parts)
  seized = after(guide, seizures.join(",")).appliance
  for at in 1..498 { guide.parts["{at}"].ways = behind("{at - 1}").ways }

  route = best_route(guide, seized, ["core"], ["hatch"])
  expect route.is_best and route.parts.size == 499
}

test "choices along a way that a mark has shut don't count against the search" {
  var parts: List<(Id, Part)> = [
    ("hatch", behind("")),
    ("shield", behind("hatch")),
    ("long-way", behind("", 1_000)),
  ]
  for at in 0..30 {
    parts.extend([("a{at}", behind("")), ("b{at}", behind("")), ("{at}", behind("a{at}|b{at}"))])
  }

  choices = List.filled_by(30, at => "{at}").join(" ")
  guide = guide_of(parts + [("core", behind("{choices} shield|long-way"))])
  expect not best_route(guide, Appliance(), ["core"]).is_best
  expect best_route(guide, Appliance(), ["core"], [each("hatch", "shield")])
    == Route { parts: ["long-way", "core"], is_best: true }
}
