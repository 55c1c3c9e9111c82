import ./samples { Mask, Sketch, after, behind, drawn, guide_of, lid_off, named, washer }

fn washer_route(script: Str) -> Text {
  repair = after(washer(), script)
  best_route(washer(), repair.appliance, repair.targets).parts.join(" ")
}

expect washer_route("add_target pump") == "lid rear-panel pump"
expect washer_route("add_target lid, {lid_off}") == ""

test "a seized screw is avoided, unless there's no way round it" {
  seized = "add_target pump, {lid_off}, seize rear-panel screws 1"
  expect washer_route(seized) == "door front-panel pump"
  expect washer_route("{seized}, free rear-panel screws 1") == "rear-panel pump"
  expect washer_route("{seized}, add_target heater") == "rear-panel pump heater"
}

test "two targets share a way that neither would take alone, if there's time to find it" {
  guide = guide_of([
    ("left", behind("", 3)),
    ("right", behind("", 3)),
    ("top", behind("", 5)),
    ("a", behind("left|top")),
    ("b", behind("right|top")),
  ])
  expect best_route(guide, Appliance(), ["a"]).parts == ["left", "a"]
  expect best_route(guide, Appliance(), ["a", "b"])
    == Route { parts: ["top", "a", "b"], is_best: true }
  expect best_route(guide, Appliance(), ["a", "b"], effort: 1)
    == Route { parts: ["left", "a", "right", "b"], is_best: false }
}

fn is_exposed(guide: Guide, id: Id, off: [Id]) -> Bool {
  guide.parts[id].ways.any(way => way.blocked_by.all(blocker => off.has(blocker)))
}

fn can_all_come_off(guide: Guide, ids: [Id]) -> Bool {
  var off = List<Id>()
  for _ in ids { off = ids.filter(id => is_exposed(guide, id, off)) }
  off.size == ids.size
}

test "no set of parts is quicker than the route" (sketches: [Sketch; 6], wanted: Mask) {
  (guide, targets) = (drawn(sketches), named(wanted))
  route = best_route(guide, Appliance(), targets)
  expect route.is_best

  for parts in [route.parts, best_route(guide, Appliance(), targets, effort: 0).parts] {
    expect targets.all(target => parts.has(target))
    for at, id in parts {
      expect is_exposed(guide, id, parts[..at]) and not parts[..at].has(id)
    }
  }

  for mask in 0..64 {
    rival = named(mask)
    if targets.all(target => rival.has(target)) and can_all_come_off(guide, rival) {
      expect route.parts.sum(id => guide.parts[id].minutes)
        <= rival.sum(id => guide.parts[id].minutes)
    }
  }
}
