// What the maker's engineers say about one model of appliance. The sizes here are a server's
// limits, and are meant to be well beyond any real appliance.
import json { Json }

const id_characters = ascii_set("abcdefghijklmnopqrstuvwxyz0123456789-_")

// Names a model, a part, a way in, a set of fasteners, a seal or a test.
pub type Id = Text
  where 1 <= it.size <= 64 and it.bytes.all(byte => id_characters.has(byte)),
    "must be 1 to 64 lower-case letters, digits, hyphens or underscores"

pub type PartNumber = Text where 1 <= it.size <= 64
pub type Instructions = Text where it.size <= 2_000
pub type Minutes = Int where 1 <= it <= 1_000
pub type Count = Int where 1 <= it <= 1_000
pub type Ids = List<Id> where it.size <= 50
pub type Ways = List<Way> where 1 <= it.size <= 8
pub type Fasteners = Map<Id, Fastener> where it.size <= 16
pub type Parts = Map<Id, Part> where 1 <= it.size <= 500
pub type Seals = Map<Id, Seal> where it.size <= 500
pub type Tests = Map<Id, Instructions> where it.size <= 500

pub data Guide { model: Id, parts: Parts, seals: Seals = Map(), tests: Tests = Map() }
pub Guide is Json

pub data Part {
  part_number: PartNumber,
  minutes: Minutes = 1,  // How long it takes to get it off and back on.
  instructions: Instructions = "",
  ways: Ways = [Way { name: "direct", blocked_by: [] }],
  fasteners: Fasteners = Map(),
  seals: Ids = [],  // Taking the part off disturbs these. Several parts may share a seal.
  tests: Ids = [],  // Replacing the part calls for these.
}

// A way in to a part, which is clear when all of `blocked_by` are off. One clear way is enough.
pub data Way { name: Id, blocked_by: Ids }

// A set of identical screws, clips or bolts that hold one part.
pub data Fastener { part_number: PartNumber, count: Count, single_use: Bool = false }

pub data Seal { part_number: PartNumber, test: Id }
