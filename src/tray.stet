// The technician's trays, where each set of loose fasteners has a compartment to itself.
import json { Json }
import server/store
import ./guide { Id }

pub type TraySize = Int where 1 <= it <= 1_000

// A part, and one of its sets of fasteners.
pub type Label = (Id, Id)

// Both are numbered from 1.
pub data Place { tray: Int, compartment: Int }
pub Place is Json

// A slot is a compartment's position, counted from 0 across as many trays as it takes.
pub type Trays {
  size: TraySize,
  pub readonly slots: Map<Label, Int> = Map(),
  contents: List<Label?> = [],
  // Where each set lay, if a correction took it out. For one that a step took out, the history
  // says, which spares every step from saving thousands of these.
  vacated: Map<Label, Place> = Map(),
}
  // Rule 5: a slot has one label, so two sets never share it.
  claim every label, slot in @slots { 0 <= slot < @contents.size and @contents[slot] == label }

pub Trays is store.Row

pub fn Trays.new(size: TraySize) -> Trays { Trays { size } }

pub fn Trays.place(self, label: Label) -> Place? {
  claim (result is not none) == @slots.has(label)
  claim if result is some(place) { place.tray >= 1 and 1 <= place.compartment <= @size }

  slot = try @slots.get(label)
  Place { tray: slot / @size + 1, compartment: slot % @size + 1 }
}

// Rule 5: no two sets are told the same compartment.
pub proof fn sets_are_kept_apart(trays: Trays, a: Label, b: Label) {
  claim if a != b and trays.place(a) is some(place) { trays.place(b) != place }
}

// A set that has a place in both has the same one.
pub spec fn Trays.has_moved_nothing_since(self, before: Trays) -> Bool {
  @size == before.size
    and every label, slot in before.slots { not @slots.has(label) or @slots[label] == slot }
}

// Rule 5: a set that hasn't moved is still told the same compartment.
pub proof fn sets_stay_put(before: Trays, after: Trays, label: Label) {
  require after.has_moved_nothing_since(before)

  claim if before.place(label) is some(was) and after.place(label) is some(now) { now == was }
}

// Gives a set the first empty compartment, unless it has one already.
pub fn Trays.hold(edit self, label: Label) {
  claim @slots.has(label)
  claim every held, slot in old @slots { @slots.get(held) == slot }
  claim every other: Label {
    other == label or @slots.get(other) == (old @slots).get(other)
  }

  if @slots.has(label) { return }
  slot = @contents.find_where(content => content is none) else @contents.size
  if slot == @contents.size { @contents.push(label) } else { @contents[slot] = label }
  @slots[label] = slot
  _ = @vacated.swap_remove(label)
}

pub fn Trays.release(edit self, label: Label) {
  claim not @slots.has(label)
  claim every other: Label {
    other == label or @slots.get(other) == (old @slots).get(other)
  }

  if @slots.swap_remove(label) is some(slot) { @contents[slot] = none }
}

// Leaves just these sets in the trays, and returns those that had to be put back, in order of name.
// `reported` has the last place that a step's reply gave for each set.
pub fn Trays.hold_only(edit self, labels: Set<Label>, reported: Map<Label, Place>) -> List<Label> {
  claim every label: Label { @slots.has(label) == labels.has(label) }
  claim every label: Label {
    result.has(label) == (labels.has(label) and not (old @slots).has(label))
  }

  claim @has_moved_nothing_since(old self)

  present = @slots.keys()
  for at, label in present {
    invariant every held, _ in @slots { (old @slots).has(held) }
    invariant every held, slot in old @slots { not labels.has(held) or @slots.get(held) == slot }
    invariant every done in present[..at] { labels.has(done) or not @slots.has(done) }

    if not labels.has(label) and @place(label) is some(place) {
      @vacated[label] = place
      @release(label)
    }
  }

  // It takes two rounds, or one set could be given the compartment that a later one last had.
  returning = labels.keys().filter(label => not @slots.has(label)).sorted()
  prove every label in labels { @slots.has(label) or returning.has(label) }
  for label in returning {
    invariant every held, _ in @slots { labels.has(held) }
    invariant every held, slot in old @slots { not labels.has(held) or @slots.get(held) == slot }

    last = @vacated.get(label) else reported.get(label) else panic("a returning set has left")
    @hold_if_empty(label, last)
  }

  for at, label in returning {
    invariant every held, _ in @slots { labels.has(held) }
    invariant every held, slot in old @slots { not labels.has(held) or @slots.get(held) == slot }
    invariant every done in returning[..at] { @slots.has(done) }

    @hold(label)
  }

  returning
}

fn Trays.hold_if_empty(edit self, label: Label, place: Place) {
  claim every held, slot in old @slots { @slots.get(held) == slot }
  claim every other: Label {
    other == label or @slots.get(other) == (old @slots).get(other)
  }

  slot = (place.tray - 1) * @size + place.compartment - 1
  if @contents[slot] is none and not @slots.has(label) {
    @contents[slot] = label
    @slots[label] = slot
    _ = @vacated.swap_remove(label)
  }
}
