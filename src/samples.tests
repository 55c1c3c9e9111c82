// Guides and steps that the tests share.
import json
import ./guide { Guide, Id, Minutes, Part, Way }
import ./repair { Repair }
import ./step { Step }

const washer_bytes: [u8] = embed "../examples/washer.json"

pub fn washer_json() -> Text { washer_bytes.utf8_lossy() }

pub fn washer() -> Guide {
  json.try_decode<Guide>(washer_json()) else panic("a bad example")
}

// Makes a part from its ways in. "a b|c" is one that's behind both a and b, or else behind c.
pub fn behind(ways: Str, minutes: Minutes = 1) -> Part {
  var listed = List<Way>()
  for way in ways.split('|') {
    var blocked_by = List<Id>()
    for blocker in way.words() { blocked_by.push(blocker) }
    listed.push(Way { name: "way-{listed.size}", blocked_by })
  }

  Part { part_number: "P", minutes, ways: listed }
}

pub fn guide_of(take parts: List<(Id, Part)>) -> Guide {
  Guide { model: "sample", parts: Map.of_pairs(parts) }
}

// Reads steps that are written as in "unfasten lid screws 2, remove lid".
pub fn steps(script: Str) -> List<Step> { script.split(',').map(words => step_of(words)) }

fn step_of(words: Str) -> Step {
  (action, subject) = words.trim().cut(' ')
  field = if action.ends_with("seal") {
    "seal"
  } else if action.ends_with("test") {
    "test"
  } else {
    "part"
  }

  body = json.object().put("action", action)
  text = match (subject else "").words().list() {
    [name] => body.put(field, name).finish()
    [part, fastener, count] => {
      number = count.to_int() else panic("a bad count")
      body.put("part", part).put("fastener", fastener).put("count", number).finish()
    }
    else => body.finish()
  }

  json.try_decode<Step>(text) else panic("a bad step")
}

// Returns a new repair, once it has taken these steps.
pub fn after(guide: Guide, script: Str) -> Repair {
  var repair = Repair(12)
  for step in steps(script) { repair.apply(guide, step) }
  repair
}

// The stages of replacing the washer's pump from the rear.
pub const lid_off = "unfasten lid screws 2, remove lid"
pub const rear_off = "unfasten rear-panel screws 4, remove rear-panel"
pub const pump_off = "unfasten pump bolts 3, unfasten pump hose-clamp 1, remove pump"

pub const pump_on =
  "fit_seal pump-gasket, refit pump, fasten_new pump hose-clamp 1, fasten pump bolts 3"

pub const rear_on = "refit rear-panel, fasten rear-panel screws 4"
pub const lid_on = "refit lid, fasten lid screws 2"
