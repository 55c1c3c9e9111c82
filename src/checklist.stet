// The new seals and the final tests that a repair owes.
import server/store
import ./guide { Id }
import ./refusal { Refusal }

pub type Outcome = due | passed | failed

pub type Checklist {
  pub readonly broken_seals: Set<Id> = Set(),
  pub readonly new_seals: Map<Id, Int> = Map(),  // How many times each has been replaced.
  pub readonly tests: Map<Id, Outcome> = Map(),
}

pub Checklist is store.Row

pub fn Checklist.new() -> Checklist { Checklist {} }

pub fn Checklist.tests_to_run(self) -> List<Id> {
  @tests.keys().filter(test => @tests[test] is not :passed)
}

pub fn Checklist.require_test(edit self, test: Id) { @tests[test] = :due }

// A seal that's broken already still needs only one replacement.
pub fn Checklist.disturb(edit self, seal: Id, test: Id) {
  @broken_seals.add(seal)
  @require_test(test)
}

pub fn Checklist.fit_seal(edit self, seal: Id) {
  if not @broken_seals.has(seal) { fail Refusal.seal_not_disturbed(seal) }
  @broken_seals.swap_remove(seal)
  @new_seals.increment(seal)
}

pub fn Checklist.record(edit self, test: Id, passed: Bool) {
  if not @tests.has(test) { fail Refusal.test_not_required(test) }
  @tests[test] = if passed { :passed } else { :failed }
}

// A final test says nothing about an appliance that has been opened since.
pub fn Checklist.forget_outcomes(edit self) {
  claim every _, outcome in @tests { outcome is :due }
  claim every test: Id { @tests.has(test) == (old @tests).has(test) }
  claim identical(@broken_seals, old @broken_seals) and identical(@new_seals, old @new_seals)

  for _, edit outcome in @tests { outcome = :due }
}
