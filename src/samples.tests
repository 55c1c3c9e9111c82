// Guides and steps that the tests share.
import json
import ./guide { Fastener, Guide, Id, Minutes, Part, Seal, Way }
import ./repair { Repair }
import ./step { Step }

const washer_bytes: [u8] = embed "../examples/washer.json"

pub fn washer_json() -> Text { washer_bytes.utf8_lossy() }

pub fn washer() -> Guide {
  json.try_decode<Guide>(washer_json()) else panic("a bad example")
}

// Makes a part from its ways in. "a b|c" is one that's behind both a and b, or else behind c.
pub fn behind(ways: Str, minutes: Minutes = 1) -> Part {
  var listed = List<Way>()
  for way in ways.split('|') {
    var blocked_by = List<Id>()
    for blocker in way.words() { blocked_by.push(blocker) }
    listed.push(Way { name: "way-{listed.size}", blocked_by })
  }

  Part { part_number: "P", minutes, ways: listed }
}

pub fn guide_of(take parts: List<(Id, Part)>) -> Guide {
  Guide { model: "sample", parts: Map.of_pairs(parts) }
}

// Reads steps that are written as in "unfasten lid screws 2, remove lid".
pub fn steps(script: Str) -> List<Step> { script.split(',').map(words => step_of(words)) }

fn step_of(words: Str) -> Step {
  (action, subject) = words.trim().cut(' ')
  field = if action.ends_with("seal") {
    "seal"
  } else if action.ends_with("test") {
    "test"
  } else {
    "part"
  }

  body = json.object().put("action", action)
  text = match (subject else "").words().list() {
    [name] => body.put(field, name).finish()
    [part, fastener, count] => {
      number = count.to_int() else panic("a bad count")
      body.put("part", part).put("fastener", fastener).put("count", number).finish()
    }
    else => body.finish()
  }

  json.try_decode<Step>(text) else panic("a bad step")
}

// Returns a new repair, once it has taken these steps.
pub fn after(guide: Guide, script: Str) -> Repair {
  var repair = Repair(12)
  for step in steps(script) { _ = repair.apply(guide, step) }
  repair
}

// The stages of replacing the washer's pump from the rear.
pub const lid_off = "unfasten lid screws 2, remove lid"
pub const rear_off = "unfasten rear-panel screws 4, remove rear-panel"
pub const pump_off = "unfasten pump bolts 3, unfasten pump hose-clamp 1, remove pump"

pub const pump_on =
  "fit_seal pump-gasket, refit pump, fasten_new pump hose-clamp 1, fasten pump bolts 3"

pub const rear_on = "refit rear-panel, fasten rear-panel screws 4"
pub const lid_on = "refit lid, fasten lid screws 2"

// Finishes a repair of the pump, with every action but `abandon`.
pub const each_kind_of_step = """
  drop_target pump, add_target lid, seize lid screws 2, free lid screws 1, drill_out lid screws 1,
  unfasten lid screws 1, remove lid, replace lid, unfasten rear-panel screws 4, remove rear-panel,
  unfasten heater nut 1, remove heater, lose heater nut 1, fit_seal heater-gasket,
  spoil_seal heater-gasket, fit_seal heater-gasket, refit heater,
  fasten_new heater nut 1, refit rear-panel, fasten rear-panel screws 4, refit lid,
  fasten lid screws 1, fasten_new lid screws 1, fail_test leak, pass_test leak,
  leave_on door, allow_off door, finish
  """

// The makings of a generated guide, whose parts are p0 to p5. A mask has a bit for each of them.
pub type Mask = Int where 0 <= it < 64
pub type Few = Int where 0 <= it <= 3

pub data Sketch {
  minutes: Few,
  first_way: Mask,
  other_ways: [Mask?; 2],
  screws: Few,
  has_clip: Bool,
  seal: Few,
  test: Few,
}

// A part's first way is behind earlier parts alone, so all can be reached. The others may form
// circles, and parts may share seals. A part's own test may be a seal's too.
pub fn drawn(sketches: [Sketch; 6]) -> Guide {
  var parts = List<(Id, Part)>()
  for at, sketch in sketches {
    masks = [sketch.first_way % (1 << at)] + sketch.other_ways.filter_map(mask => mask)
    var part =
      behind(masks.reversed().map(mask => named(mask).join(" ")).join("|"), sketch.minutes + 1)
    part.instructions = "Make p{at} safe."
    if sketch.screws > 0 {
      part.fasteners["screws"] = Fastener { part_number: "S", count: sketch.screws }
    }

    if sketch.has_clip {
      part.fasteners["clip"] = Fastener { part_number: "C", count: 1, single_use: true }
    }

    if sketch.seal > 0 { part.seals = ["seal-{sketch.seal}"] }
    if sketch.test > 0 { part.tests = ["test-{sketch.test + 2}"] }
    parts.push(("p{at}", part))
  }

  var guide = guide_of(parts)
  for number in 1..=3 {
    guide.seals["seal-{number}"] = Seal { part_number: "G{number}", test: "test-{number}" }
  }

  for number in 1..=5 { guide.tests["test-{number}"] = "Look for drips at {number}." }

  guide
}

pub fn named(mask: Int) -> List<Id> {
  var ids = List<Id>()
  for at in 0..6 {
    if ((mask >> at) & 1) == 1 { ids.push("p{at}") }
  }

  ids
}
