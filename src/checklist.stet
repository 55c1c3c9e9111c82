// The new seals and the final tests that a repair owes.
import server/store
import ./guide { Guide, Id }
import ./refusal { Refusal }

pub type Outcome = due | passed | failed

pub type Checklist {
  pub readonly broken_seals: Set<Id> = Set(),
  pub readonly new_seals: Map<Id, Int> = Map(),  // How many times each has been replaced.
  pub readonly tests: Map<Id, Outcome> = Map(),
}

pub Checklist is store.Row

pub fn Checklist.new() -> Checklist { Checklist {} }

// The seal has to be replaced, and its test has to be run.
pub spec fn Checklist.owes(self, guide: Guide, seal: Id) -> Bool {
  @broken_seals.has(seal)
    and guide.seals.get(seal) is some(it)
    and @tests.get(it.test) == Outcome.due
}

pub spec fn Checklist.are_all_due(self) -> Bool {
  every _, outcome in @tests { outcome is :due }
}

pub fn Checklist.tests_to_run(self) -> List<Id> {
  @tests.keys().filter(test => @tests[test] is not :passed)
}

fn Checklist.require_test(edit self, test: Id) { @tests[test] = :due }

// A seal that's broken already still needs only one replacement.
fn Checklist.disturb(edit self, seal: Id, test: Id) {
  @broken_seals.add(seal)
  @require_test(test)
}

// Nothing that was owed has been let off.
pub spec fn Checklist.only_adds_to(self, before: Checklist) -> Bool {
  (every seal in before.broken_seals { @broken_seals.has(seal) })
    and (every test, _ in before.tests { @tests.has(test) })
    and every test, outcome in @tests { outcome is :due or before.tests.get(test) == outcome }
}

pub fn Checklist.require_all(edit self, tests: [Id]) {
  claim every test in tests { @tests.get(test) == Outcome.due }
  claim @only_adds_to(old self)

  for at, test in tests {
    invariant every done in tests[..at] { @tests.get(done) == Outcome.due }

    @require_test(test)
  }
}

pub fn Checklist.disturb_all(edit self, guide: Guide, seals: [Id]) {
  claim every seal in seals { @owes(guide, seal) }
  claim @only_adds_to(old self)

  for at, seal in seals {
    invariant every done in seals[..at] { @owes(guide, done) }

    @disturb(seal, guide.seals[seal].test)
  }
}

// This seal's count has gone up by one, and no other's has changed.
pub spec fn Checklist.counts_one_more(self, before: Checklist, seal: Id) -> Bool {
  @new_seals.get(seal) is some(times)
    and times == min((before.new_seals.get(seal) else 0) + 1, Int.max_value())
    and every other: Id {
      other == seal or @new_seals.get(other) == before.new_seals.get(other)
    }
}

pub fn Checklist.fit_seal(edit self, seal: Id) {
  if not @broken_seals.has(seal) { fail Refusal.seal_not_disturbed(seal) }
  @broken_seals.swap_remove(seal)
  @new_seals.increment(seal)
}

pub fn Checklist.record(edit self, test: Id, passed: Bool) {
  if not @tests.has(test) { fail Refusal.test_not_required(test) }
  @tests[test] = if passed { :passed } else { :failed }
}

// A final test says nothing about an appliance that has been opened since.
pub fn Checklist.forget_outcomes(edit self) {
  claim @are_all_due()
  claim every test: Id { @tests.has(test) == (old @tests).has(test) }
  claim identical(@broken_seals, old @broken_seals) and identical(@new_seals, old @new_seals)

  for _, edit outcome in @tests { outcome = :due }
}
