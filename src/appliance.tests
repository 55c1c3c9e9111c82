import ./guide { Guide }
import ./samples { behind, guide_of, washer }

fn Appliance.take_off(edit self, guide: Guide, ids: [Id]) {
  for id in ids {
    part = guide.parts[id]
    for name, fastener in part.fasteners {
      _ = @move_fasteners(id, part, name, :unfasten, fastener.count)
    }

    @remove(id, part)
  }
}

test "a part can be reached when all of any one way is off" {
  var appliance = Appliance()
  appliance.take_off(washer(), ["lid"])
  expect appliance.take_off(washer(), ["front-panel"]) fails :blocked("front-panel", "door")
  expect appliance.take_off(washer(), ["pump"]) fails :blocked("pump", "rear-panel")
  appliance.take_off(washer(), ["door", "front-panel", "pump"])
  expect appliance.work["pump"].way.name == "front"
}

test "one seized screw holds a part" {
  var appliance = Appliance()
  lid = washer().parts["lid"]
  expect appliance.remove("lid", lid) fails :still_fastened("lid", "screws")
  _ = appliance.move_fasteners("lid", lid, "screws", :unfasten, 1)
  _ = appliance.move_fasteners("lid", lid, "screws", :seize, 1)
  expect appliance.remove("lid", lid) fails :still_fastened("lid", "screws")
}

test "a part doesn't go back over one that's off, or that lacks a screw" {
  var appliance = Appliance()
  panel = washer().parts["rear-panel"]
  appliance.take_off(washer(), ["lid", "rear-panel"])
  expect appliance.refit("lid") fails :would_cover("lid", "rear-panel")
  expect appliance.move_fasteners("rear-panel", panel, "screws", :fasten, 4) fails :part_is_off(_)

  appliance.refit("rear-panel")
  _ = appliance.move_fasteners("rear-panel", panel, "screws", :fasten, 3)
  expect appliance.refit("lid") fails :would_cover("lid", "rear-panel")

  _ = appliance.move_fasteners("rear-panel", panel, "screws", :fasten, 1)
  appliance.refit("lid")
  expect not appliance.is_together()
}

test "two parts that lead to each other can't be shut in together" {
  var appliance = Appliance()
  guide = guide_of([("cover", behind("")), ("a", behind("b|cover")), ("b", behind("a"))])
  appliance.take_off(guide, ["cover", "a", "b"])
  expect appliance.refit("cover") fails :would_cover("cover", "a")

  for id in ["b", "a", "cover"] { appliance.refit(id) }
  expect appliance.is_together()
}

test "a part that's opened again keeps its new way clear, and not its old one" {
  var appliance = Appliance()
  guide = guide_of([("left", behind("")), ("right", behind("")), ("core", behind("left|right"))])
  appliance.take_off(guide, ["right", "core"])
  appliance.refit("core")
  appliance.take_off(guide, ["left", "core"])
  appliance.refit("right")
  expect appliance.refit("left") fails :would_cover("left", "core")
}
