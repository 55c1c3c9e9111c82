// What a technician reports, and what a plan asks for. In JSON, "action" names the case.
import json { Json }
import ./guide { Count, Id }
import ./tray { Label }

pub type Step =
  | add_target(OnPart)
  | drop_target(OnPart)
  | unfasten(OnFasteners)
  | seize(OnFasteners)
  | free(OnFasteners)
  | drill_out(OnFasteners)
  | lose(OnFasteners)
  | remove(OnPart)
  | replace(OnPart)  // A new part takes a target's place on the bench.
  | fit_seal(OnSeal)
  | refit(OnPart)
  | fasten(OnFasteners)
  | fasten_new(OnFasteners)
  | pass_test(OnTest)
  | fail_test(OnTest)
  | finish
  | abandon

pub Step is Json { tag = :member("action") }

pub data OnPart { part: Id }
pub data OnFasteners { part: Id, fastener: Id, count: Count }
pub data OnSeal { seal: Id }
pub data OnTest { test: Id }

// The part and the set of fasteners, if this step can put some in a tray or take some out.
pub fn Step.tray_label(self) -> Label? {
  if self is :unfasten(on) | :lose(on) | :fasten(on) { (on.part, on.fastener) } else { none }
}

pub spec fn Step.names(self, part: Id, fastener: Id) -> Bool {
  self is :unfasten(on)
      | :seize(on)
      | :free(on)
      | :drill_out(on)
      | :lose(on)
      | :fasten(on)
      | :fasten_new(on)
    and on.part == part
    and on.fastener == fastener
}
