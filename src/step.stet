// What a technician reports, and what a plan asks for. In JSON, "action" names the case.
import json { Json }
import ./guide { Count, Id }
import ./tally { Move }
import ./tray { Label }

pub type Step =
  | add_target(OnPart)
  | drop_target(OnPart)
  | leave_on(OnPart)  // Marks a part for the plan to go round.
  | allow_off(OnPart)
  | unfasten(OnFasteners)
  | seize(OnFasteners)
  | free(OnFasteners)
  | drill_out(OnFasteners)
  | lose(OnFasteners)
  | remove(OnPart)
  | replace(OnPart)  // A new part takes a target's place on the bench.
  | fit_seal(OnSeal)
  | spoil_seal(OnSeal)  // A new seal was damaged or lost before its part went back.
  | refit(OnPart)
  | fasten(OnFasteners)
  | fasten_new(OnFasteners)
  | pass_test(OnTest)
  | fail_test(OnTest)
  | finish
  | abandon

pub Step is Json { tag = :member("action") }

pub data OnPart { part: Id }
pub data OnFasteners { part: Id, fastener: Id, count: Count }
pub data OnSeal { seal: Id }
pub data OnTest { test: Id }

// The part and the set of fasteners, if this step can put some in a tray or take some out.
pub fn Step.tray_label(self) -> Label? {
  if self is :unfasten(on) | :lose(on) | :fasten(on) { (on.part, on.fastener) } else { none }
}

// What this step says was done, and to which fasteners.
pub spec fn Step.report(self) -> (Move, OnFasteners)? {
  match self {
    :unfasten(on) => (Move.unfasten, on)
    :seize(on) => (Move.seize, on)
    :free(on) => (Move.free, on)
    :drill_out(on) => (Move.drill_out, on)
    :lose(on) => (Move.lose, on)
    :fasten(on) => (Move.fasten, on)
    :fasten_new(on) => (Move.fasten_new, on)
    else => none
  }
}

// The part that this step loosens or takes off.
pub spec fn Step.part_opened(self) -> Id? {
  match self {
    :unfasten(on) | :drill_out(on) => on.part
    :remove(on) => on.part
    else => none
  }
}

pub spec fn Step.names(self, part: Id, fastener: Id) -> Bool {
  @report() is some((_, on)) and on.part == part and on.fastener == fastener
}
