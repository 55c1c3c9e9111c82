// Guides that the tests share.
import json
import ./guide { Guide, Id, Minutes, Part, Way }

const washer_bytes: [u8] = embed "../examples/washer.json"

pub fn washer_json() -> Text { washer_bytes.utf8_lossy() }

pub fn washer() -> Guide {
  json.try_decode<Guide>(washer_json()) else panic("a bad example")
}

// Makes a part from its ways in. "a b|c" is one that's behind both a and b, or else behind c.
pub fn behind(ways: Str, minutes: Minutes = 1) -> Part {
  var listed = List<Way>()
  for way in ways.split('|') {
    var blocked_by = List<Id>()
    for blocker in way.words() { blocked_by.push(blocker) }
    listed.push(Way { name: "way-{listed.size}", blocked_by })
  }

  Part { part_number: "P", minutes, ways: listed }
}

pub fn guide_of(take parts: List<(Id, Part)>) -> Guide {
  Guide { model: "sample", parts: Map.of_pairs(parts) }
}
