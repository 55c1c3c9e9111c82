// The new parts, seals and fasteners that a repair takes, added up by part number.
import ./guide { Guide, PartNumber }
import ./repair { Repair }

pub type Kind = part | seal | fastener

// `needed` is for the whole repair, so it includes those that were `used` so far.
pub data Replacement { kind: Kind, part_number: PartNumber, needed: Int, used: Int }

// `end` is the repair as its plan leaves it.
pub fn list(guide: Guide, now: Repair, end: Repair) -> List<Replacement> {
  so_far = totals(guide, now)
  totals(guide, end).map((key, line) => Replacement { ..line, used: so_far.get(key)?.used else 0 })
}

type Totals = Map<(Kind, PartNumber), Replacement>

fn totals(guide: Guide, repair: Repair) -> Totals {
  var lines: Totals = Map()
  for part, used in repair.new_parts { add(edit lines, :part, guide.parts[part].part_number, used) }
  for seal, used in repair.checklist.new_seals {
    add(edit lines, :seal, guide.seals[seal].part_number, used)
  }

  for seal in repair.checklist.broken_seals {
    add(edit lines, :seal, guide.seals[seal].part_number, owed: 1)
  }

  for part, work in repair.appliance.work {
    for name, tally in work.tallies {
      part_number = guide.parts[part].fasteners[name].part_number
      add(edit lines, :fastener, part_number, tally.replaced, owed: tally.gone)
    }
  }

  lines
}

fn add(edit lines: Totals, kind: Kind, part_number: PartNumber, used: Int = 0, owed: Int = 0) {
  if used + owed == 0 { return }
  edit line =
    lines.get_or_insert((kind, part_number), Replacement { kind, part_number, needed: 0, used: 0 })
  line.needed += used + owed
  line.used += used
}
