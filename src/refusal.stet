// Why a step of a repair can't be taken.
import ./guide { Id }

pub type Refusal =
  | closed
  | unknown_part(Id)
  | unknown_fastener(part: Id, fastener: Id)
  | blocked(part: Id, blocker: Id)
  | still_fastened(part: Id, fastener: Id)
  | too_few(available: Int)
  | part_is_off(Id)
  | part_is_on(Id)
  | would_cover(part: Id, unfinished: Id)
  | seal_not_disturbed(Id)
  | no_new_seal(Id)
  | test_not_required(Id)
  | not_a_target(Id)
  | not_left_on(Id)
  | not_replaced(Id)
  | needs_seal(Id)
  | needs_test(Id)
  | not_together

// Returns a code for programs and a message for people.
pub fn Refusal.explain(self) -> (Text, Text) {
  match self {
    :closed => ("closed", "This repair is closed.")
    :unknown_part(part) => ("unknown_part", "The guide has no part named {part}.")
    :unknown_fastener(part, name) => ("unknown_fastener", "{part} has no fasteners named {name}.")
    :blocked(part, blocker) => ("blocked", "{part} has no clear way in. {blocker} is still on.")
    :still_fastened(part, name) => ("still_fastened", "{part} is still held by its {name}.")
    :too_few(available) => ("too_few", "That can only be done to {available} of these fasteners.")
    :part_is_off(part) => ("part_is_off", "{part} is off the appliance.")
    :part_is_on(part) => ("part_is_on", "{part} is on the appliance.")
    :would_cover(part, other) => ("would_cover", "{part} would cover unfinished work on {other}.")
    :seal_not_disturbed(seal) => ("seal_not_disturbed", "{seal} doesn't need replacing.")
    :no_new_seal(seal) => ("no_new_seal", "No part that's off has a new {seal} to spoil.")
    :test_not_required(test) => ("test_not_required", "{test} isn't one of this repair's tests.")
    :not_a_target(part) => ("not_a_target", "{part} isn't a target.")
    :not_left_on(part) => ("not_left_on", "{part} isn't marked to be left on.")
    :not_replaced(part) => ("not_replaced", "Replace {part} first, or drop it as a target.")
    :needs_seal(seal) => ("needs_seal", "Fit a new {seal} first.")
    :needs_test(test) => ("needs_test", "The test {test} hasn't passed.")
    :not_together => ("not_together", "Put every part and fastener back first.")
  }
}
