// A technician who strays from the plan at random, and an observer who holds each step that's
// accepted, refused or planned to the words of SPEC.md and NOTES.md. The observer calls none of the
// program's rules.
import random
import ./guide { Guide, Id, Way }
import ./history { Entry, Number }
import ./plan { Plan }
import ./repair { Repair, Status }
import ./samples { Sketch, behind, drawn, guide_of, steps, washer }
import ./step { OnFasteners, OnPart, Step }
import ./tray { Label, Place }
import ./views

data Observer {
  guide: Guide,
  off: Set<Id> = Set(),
  bad: Set<Id> = Set(),
  marked: List<Id> = [],
  empty_holes: Map<(Id, Id), Int> = Map(),
  seized: Map<(Id, Id), Int> = Map(),
  counted_back: Map<(Id, Id), Int> = Map(),
  replaced: Map<(Id, Id), Int> = Map(),
  ways_in: Map<Id, Way> = Map(),      // The way by which the latest work on each part began.
  loose: List<(Place, Id, Id)> = [],  // Each screw in the trays.
  torn: Set<Id> = Set(),
  // How many of each part number can't be used again: fasteners, seals and replaced parts.
  used_up: Map<Text, Int> = Map(),
  seals_fitted: Map<Text, Int> = Map(),
  tests: Set<Id> = Set(),
  passed: Set<Id> = Set(),
  failed: Set<Id> = Set(),
  is_abandoned: Bool = false,
}

fn Observer.holes(self, part: Id, fastener: Id) -> Int { @empty_holes.get((part, fastener)) else 0 }

fn Observer.is_apart(self, id: Id) -> Bool {
  @off.has(id) or @guide.parts[id].fasteners.any((name, _) => @holes(id, name) > 0)
}

// The parts that a hand can get to from outside the appliance.
fn Observer.in_reach(self) -> List<Id> {
  var found = List<Id>()
  loop {
    more = @guide.parts.keys().filter(id => @guide.parts[id].ways.any(way => {
      way.blocked_by.all(blocker => @off.has(blocker) and found.has(blocker))
    }))

    if more == found { return found }
    found = more
  }
}

fn Observer.is_together(self) -> Bool { not @guide.parts.any((id, _) => @is_apart(id)) }

// The parts that can be got to, by taking off whatever it takes, once `cover` is on for good.
fn Observer.reachable_past(self, cover: Id) -> List<Id> {
  var found = List<Id>()
  for _ in @guide.parts.keys() {
    found = @guide.parts.keys().filter(id => {
      id != cover and @guide.parts[id].ways.any(way => way.blocked_by.all(it => found.has(it)))
    })
  }

  found
}

// The parts that `cover` is in front of, at any depth, and that would have no clear way in.
fn Observer.shut_in_by(self, cover: Id) -> List<Id> {
  hidden = @guide.parts.keys().filter(id => {
    @guide.parts[id].ways.all(way => way.blocked_by.any(it => it == cover or not @off.has(it)))
  })

  var found = List<Id>()
  for _ in hidden {
    found = hidden.filter(id => {
      @guide.parts[id].ways.any(way => way.blocked_by.any(it => it == cover or found.has(it)))
    })
  }

  found
}

fn Observer.allows_refit(self, id: Id) -> Bool {
  @off.has(id)
    and not @bad.has(id)
    and not @guide.parts[id].seals.any(seal => @torn.has(seal))
    and not @ways_in.any((other, way) => @is_apart(other) and way.blocked_by.has(id))
    and not @shut_in_by(id).any(other => @bad.has(other))
}

fn Observer.stuck(self, on: OnFasteners) -> Int { @seized.get((on.part, on.fastener)) else 0 }

fn Observer.in_tray(self, part: Id, fastener: Id) -> Int {
  @loose.count(screw => screw.1 == part and screw.2 == fastener)
}

fn Observer.can_work_on(self, id: Id) -> Bool { not @off.has(id) and @in_reach().has(id) }

// Whether the step has to be taken. Any other has to be refused.
fn Observer.allows(self, step: Step) -> Bool {
  if @is_abandoned { return false }

  match step {
    :add_target(_) | :leave_on(_) | :abandon => true
    :drop_target(on) => @bad.has(on.part)
    :allow_off(on) => @marked.has(on.part)
    :unfasten(on) | :seize(on) => {
      count = @guide.parts[on.part].fasteners[on.fastener].count
      on.count <= count - @holes(on.part, on.fastener) - @stuck(on) and @can_work_on(on.part)
    }
    :free(on) | :drill_out(on) => on.count <= @stuck(on) and @can_work_on(on.part)
    :lose(on) => on.count <= @in_tray(on.part, on.fastener)
    :fasten(on) => on.count <= @in_tray(on.part, on.fastener) and @can_work_on(on.part)
    :fasten_new(on) => on.count <= @holes(on.part, on.fastener) - @in_tray(on.part, on.fastener)
      and @can_work_on(on.part)
    :remove(on) => @guide.parts[on.part].fasteners.all(
      (name, it) => @holes(on.part, name) == it.count
    ) and @can_work_on(on.part)
    :replace(on) => @off.has(on.part) and @bad.has(on.part)
    :fit_seal(on) => @torn.has(on.seal)
    :spoil_seal(on) =>
      not @torn.has(on.seal) and @off.any(id => @guide.parts[id].seals.has(on.seal))
    :refit(on) => @allows_refit(on.part)
    :pass_test(on) | :fail_test(on) => @tests.has(on.test) and @is_together()
    :finish => @is_together() and @bad.is_empty() and @torn.is_empty() and @passed == @tests
  }
}

fn Observer.begin_work(edit self, id: Id) {
  if @is_apart(id) { return }
  @ways_in[id] = @guide.parts[id].ways.first_where(way => way.blocked_by.all(it => @off.has(it)))
    else panic("the part is blocked")
}

fn Observer.take_from_tray(edit self, on: OnFasteners, place: Place?) {
  screw = (place else panic("no compartment was named"), on.part, on.fastener)
  for _ in 0..on.count {
    _ = @loose.remove(@loose.find(screw) else panic("the screw isn't there"))
  }
}

fn Observer.open_holes(edit self, on: OnFasteners, change: Int) {
  expect @in_reach().has(on.part) and not @off.has(on.part)
  @begin_work(on.part)
  holes = @holes(on.part, on.fastener) + change
  expect 0 <= holes <= @guide.parts[on.part].fasteners[on.fastener].count
  @empty_holes[(on.part, on.fastener)] = holes
  @forget_outcomes()
}

fn Observer.forget_outcomes(edit self) {
  @passed.clear()
  @failed.clear()
}

fn Observer.count_used_up(edit self, step: Step) {
  match step {
    :unfasten(on) | :drill_out(on) | :lose(on) => {
      fastener = @guide.parts[on.part].fasteners[on.fastener]
      if fastener.single_use or step is not :unfasten(_) {
        @used_up.get_or_insert(fastener.part_number, 0) += on.count
      }
    }
    :remove(on) => for seal in @guide.parts[on.part].seals {
      if not @torn.has(seal) { @used_up.increment(@guide.seals[seal].part_number) }
    }
    :spoil_seal(on) => @used_up.increment(@guide.seals[on.seal].part_number)
    :replace(on) => @used_up.increment(@guide.parts[on.part].part_number)
    else => {}
  }
}

fn Observer.watch(edit self, step: Step, place: Place?) {
  @count_used_up(step)
  match step {
    :add_target(on) => @bad.add(on.part)
    :drop_target(on) => @bad.swap_remove(on.part)
    :leave_on(on) => if not @marked.has(on.part) { @marked.push(on.part) }
    :allow_off(on) => _ = @marked.remove(@marked.find(on.part) else panic("it isn't marked"))
    :replace(on) => {
      @bad.swap_remove(on.part)
      @tests.extend(@guide.parts[on.part].tests)
    }
    :unfasten(on) => {
      @open_holes(on, on.count)
      expect (place is none) == @guide.parts[on.part].fasteners[on.fastener].single_use
      if place is some(compartment) {
        screw = (compartment, on.part, on.fastener)
        expect @loose.all(other => other.0 != compartment or other == screw)
        for _ in 0..on.count { @loose.push(screw) }
      }
    }
    :seize(on) => @seized[(on.part, on.fastener)] = @stuck(on) + on.count
    :free(on) => @seized[(on.part, on.fastener)] = @stuck(on) - on.count
    :drill_out(on) => {
      @open_holes(on, on.count)
      @seized[(on.part, on.fastener)] = @stuck(on) - on.count
    }
    :lose(on) => @take_from_tray(on, place)
    :fasten(on) => {
      @take_from_tray(on, place)
      @open_holes(on, -on.count)
      @counted_back.get_or_insert((on.part, on.fastener), 0) += on.count
    }
    :fasten_new(on) => {
      @open_holes(on, -on.count)
      @replaced.get_or_insert((on.part, on.fastener), 0) += on.count
    }
    :remove(on) => {
      part = @guide.parts[on.part]
      expect @in_reach().has(on.part) and not @off.has(on.part)
      expect part.fasteners.all((name, fastener) => @holes(on.part, name) == fastener.count)
      @begin_work(on.part)
      @off.add(on.part)
      @torn.extend(part.seals)
      for seal in part.seals { @tests.add(@guide.seals[seal].test) }
      @forget_outcomes()
    }
    :fit_seal(on) => {
      @torn.swap_remove(on.seal)
      @seals_fitted.increment(@guide.seals[on.seal].part_number)
    }
    :spoil_seal(on) => @torn.add(on.seal)
    :refit(on) => {
      expect @off.has(on.part) and not @bad.has(on.part)
      expect not @guide.parts[on.part].seals.any(seal => @torn.has(seal))
      expect Set.of(@reachable_past(on.part)).has_all(@bad)  // It needn't come off again.
      work = @in_reach().filter(id => @is_apart(id) or @bad.has(id))
      @off.swap_remove(on.part)
      expect Set.of(@in_reach()).has_all(Set.of(work))
    }
    :pass_test(on) => {
      @passed.add(on.test)
      @failed.swap_remove(on.test)
    }
    :fail_test(on) => {
      @failed.add(on.test)
      @passed.swap_remove(on.test)
    }
    :finish => {
      expect @is_together()
      expect @bad.is_empty() and @loose.is_empty() and @torn.is_empty()
      expect @passed == @tests
    }
    :abandon => @is_abandoned = true
  }
}

// Many of these are refused.
fn stray_steps(guide: Guide) -> List<Step> {
  var lines: List<Text> = ["finish"]
  for id, part in guide.parts {
    for action in [
      "add_target", "drop_target", "leave_on", "allow_off", "remove", "replace", "refit",
    ] {
      lines.push("{action} {id}")
    }

    for name, fastener in part.fasteners {
      for action in ["unfasten", "seize", "free", "drill_out", "lose", "fasten", "fasten_new"] {
        lines.push("{action} {id} {name} 1")
        if fastener.count > 1 { lines.push("{action} {id} {name} 2") }
      }
    }
  }

  for id, _ in guide.seals { lines.push("fit_seal {id}, spoil_seal {id}") }
  for id, _ in guide.tests { lines.push("pass_test {id}, fail_test {id}") }
  steps(lines.join(","))
}

// The technician reads each step and then does it. They mustn't start on a part that's to come off,
// or run a test, without having read what the maker says about it.
fn expect_timely_instructions(guide: Guide, plan: [views.Instruction]) {
  for it in plan {
    if it.step is :pass_test(on) { expect it.text.contains(guide.tests[on.test]) }
    :remove(removed) = it.step else continue
    first = plan.first_where(other => part_worked_on(other.step) == removed.part) else it
    for text in [first.text, it.text] {
      expect text.contains(guide.parts[removed.part].instructions)
    }
  }
}

fn part_worked_on(step: Step) -> Id? {
  match step {
    :unfasten(on) | :drill_out(on) | :free(on) | :fasten(on) | :fasten_new(on) => on.part
    :remove(on) | :replace(on) | :refit(on) => on.part
    :add_target(_) | :drop_target(_) | :seize(_) | :lose(_) | :fit_seal(_) | :spoil_seal(_) => none
    :leave_on(_) | :allow_off(_) | :pass_test(_) | :fail_test(_) | :finish | :abandon => none
  }
}

// Whether every bad part can come off, by any way however long, with these parts left on.
fn Observer.can_leave_on(self, kept: [Id]) -> Bool {
  var found = copy @off
  for _ in @guide.parts.keys() {
    for id, part in @guide.parts {
      if kept.has(id) { continue }
      if part.ways.any(way => way.blocked_by.all(it => found.has(it))) { found.add(id) }
    }
  }

  found.has_all(@bad)
}

fn expect_plan_to_finish(repair: Repair, now: Observer) {
  shown = views.outlook(now.guide, repair)
  expect_timely_instructions(now.guide, shown.steps)
  var end = copy now
  for planned in shown.steps {
    if planned.step is :unfasten(on) | :drill_out(on) { expect not end.marked.has(on.part) }
    if planned.step is :remove(on) { expect not end.marked.has(on.part) }
    expect planned.step is not :spoil_seal(_)
    end.watch(planned.step, planned.place)
  }

  expect (end.marked == now.marked) == now.can_leave_on(now.marked)
  for id in now.marked {
    expect end.marked.has(id) or not now.can_leave_on(end.marked + [id])
  }

  expect shown.steps.last()?.step == Step.finish

  expect shown.replacements.size == end.used_up.size
  expect shown.replacements.all(line => end.used_up.get(line.part_number) == line.needed)
  for line in shown.replacements {
    if line.kind is :seal {
      expect line.used == (now.seals_fitted.get(line.part_number) else 0)
    }
  }

  expect Set.of(shown.tests.map(it => it.test)) == end.tests
  for it in shown.tests {
    is_run = shown.steps.any(next => next.step is :pass_test(on) and on.test == it.test)
    expect (it.outcome is :passed) == (now.passed.has(it.test) and not is_run)
    expect (it.outcome is :failed) == now.failed.has(it.test)
  }
}

// Its plan has nothing left to run, so it shows the outcomes so far.
fn expect_outcomes_if_abandoned(take repair: Repair, now: Observer) {
  _ = repair.apply(now.guide, :abandon)
  shown = views.outlook(now.guide, repair)
  expect shown.steps.is_empty() and Set.of(shown.tests.map(it => it.test)) == now.tests
  for it in shown.tests {
    expect (it.outcome is :passed) == now.passed.has(it.test)
    expect (it.outcome is :failed) == now.failed.has(it.test)
  }
}

// What the technician is shown has to be what's on the bench.
fn expect_true_progress(repair: Repair, observer: Observer) {
  shown = views.progress(observer.guide, repair)
  expect Set.of(shown.targets) == observer.bad and Set.of(shown.parts_off) == observer.off
  expect shown.left_on == observer.marked
  expect Set.of(shown.seals_to_replace) == observer.torn
  expect Set.of(shown.tests.keys()) == observer.tests
  expect shown.tests.all((test, outcome) => (outcome is :passed) == observer.passed.has(test))

  expect shown.fasteners.sum(it => it.in_tray + it.to_replace)
    == observer.empty_holes.values().sum()
  for it in shown.fasteners {
    label = (it.part, it.fastener)
    expect it.part_number == observer.guide.parts[it.part].fasteners[it.fastener].part_number
    expect it.in_tray == observer.in_tray(it.part, it.fastener)
    expect it.in_tray + it.to_replace == observer.holes(it.part, it.fastener)
    expect it.seized == (observer.seized.get(label) else 0)
    expect it.counted_back == (observer.counted_back.get(label) else 0)
    expect it.removed == it.counted_back + it.replaced + it.in_tray + it.to_replace
    expect it.replaced == (observer.replaced.get(label) else 0)
    expect it.place == observer.loose.first_where(screw => (screw.1, screw.2) == label)?.0
  }
}

// Few strays are refits, so this tries each one.
fn expect_right_refits(repair: Repair, observer: Observer) {
  for part in observer.off {
    var trial = copy repair
    _ = trial.apply(observer.guide, :refit(OnPart { part })) catch _ { none }
    expect trial.appliance.is_off(part) != observer.allows_refit(part)
  }
}

fn wander(guide: Guide, seed: u64) {
  strays = stray_steps(guide)
  var rng = random.new(seed), repair = Repair(2), observer = Observer { guide }
  for _ in 0..300 {
    step = if rng.below(5) == 0 {
      Plan(guide, repair).steps[0].step
    } else {
      strays[rng.below(strays.size)]
    }

    before = copy repair
    place = repair.apply(guide, step) catch _ {
      expect repair == before and not observer.allows(step)
      continue
    }

    expect observer.allows(step)
    observer.watch(step, place)
    if step is :finish { repair = before }  // Go on, to try reopening it.
    expect_true_progress(repair, observer)
    expect_right_refits(repair, observer)
    expect_plan_to_finish(repair, observer)
    expect_outcomes_if_abandoned(repair, observer)
  }
}

test "any repair of the washer keeps the rules, and can be finished" {
  wander(washer(), u64(each(0..30)))
}

// A drawn guide seldom has a part that's many layers deep.
test "any repair of a deep appliance keeps the rules, and can be finished" {
  layers = guide_of([
    ("a", behind("")),
    ("b", behind("a")),
    ("c", behind("b")),
    ("d", behind("c|side e")),
    ("e", behind("d")),
    ("f", behind("e")),
    ("side", behind("")),
  ])
  wander(layers, u64(each(0..30)))
}

test "any repair of any appliance keeps the rules, and can be finished" (
  sketches: [Sketch; 6],
  seed: u64,
) {
  set_time_limit(120s)
  wander(drawn(sketches), seed)
}

// What has been reported and taken back, and where each set has lain, in trays of two.
data Diary {
  entries: List<Entry> = [],
  places: Map<Label, Place> = Map(),
  last_places: Map<Label, Place> = Map(),
}

fn Diary.first_empty(self) -> Place {
  for tray in 1..100 {
    for compartment in 1..=2 {
      place = Place { tray, compartment }
      if not @places.values().has(place) { return place }
    }
  }

  panic("no guide here has that many sets")
}

fn Diary.settle(edit self, label: Label, place: Place) {
  @places[label] = place
  @last_places[label] = place
}

// Has the observer watch a step, and returns the compartment that its reply has to give.
fn Diary.note(edit self, edit observer: Observer, step: Step) -> Place? {
  var place: Place? = none
  if step is :unfasten(on) | :fasten(on) | :lose(on) {
    label = (on.part, on.fastener)
    is_kept = not observer.guide.parts[on.part].fasteners[on.fastener].single_use
    if is_kept and not @places.has(label) { @settle(label, @first_empty()) }
    place = @places.get(label)
  }

  observer.watch(step, place)
  @places.retain(((part, fastener), _) => observer.in_tray(part, fastener) > 0)
  @entries.push(Entry { step, place, at: Moment.epoch() })
  place
}

// Returns the sets that return or else the error, in the words of `try_correction`.
fn Diary.take_back(edit self, edit observer: Observer, numbers: [Number]) -> Text {
  // No step follows an abandon that stands.
  if observer.is_abandoned and not numbers.has(@entries.size) { return "closed" }
  if numbers.any(number => number > @entries.size) { return "unknown_step" }
  if numbers.any(number => @entries[number - 1].taken_back is not none) {
    return "already_taken_back"
  }

  // A new observer sees only the steps that stand.
  var entries = @entries, fresh = Observer { guide: observer.guide }, scratch = Diary {}
  for number in numbers {
    entries[number - 1].taken_back = history.TakenBack { at: Moment.epoch(), reason: "Wrong tap" }
  }

  for at, entry in entries {
    if entry.taken_back is not none { continue }
    if not fresh.allows(entry.step) { return "step_depends {at + 1}" }
    _ = scratch.note(edit fresh, entry.step)
  }

  @entries = entries
  @places.retain((label, _) => scratch.places.has(label))
  returning = scratch.places.keys().filter(label => not @places.has(label)).sorted()
  var homeless = List<Label>()
  for label in returning {
    last = @last_places[label]
    if @places.values().has(last) { homeless.push(label) } else { @settle(label, last) }
  }

  for label in homeless { @settle(label, @first_empty()) }
  for edit screw in fresh.loose { screw.0 = @places[(screw.1, screw.2)] }
  observer = fresh
  "{returning}"
}

fn try_correction(edit repair: Repair, guide: Guide, entries: [Entry], numbers: [Number]) -> Text {
  before = copy repair
  returning = history.take_back(edit repair, guide, Repair(2), entries, numbers) catch e {
    expect repair == before
    return if e is :step_depends(number, _) { "step_depends {number}" } else { e.explain().0 }
  }

  "{returning}"
}

// Most are recent, since later steps depend on most old ones. One may be just past the end.
fn draw_numbers(edit rng: random.Rng, step_count: Int) -> List<Number> {
  var numbers = List<Number>()
  for _ in 0..=rng.below(3) {
    reach = if rng.below(3) == 0 { step_count } else { min(step_count, 8) }
    numbers.push_unique(step_count + 1 - rng.below(reach + 1))
  }

  numbers
}

fn expect_right_correction(
  edit repair: Repair,
  edit diary: Diary,
  edit observer: Observer,
  numbers: [Number],
) {
  answer = try_correction(edit repair, observer.guide, diary.entries, numbers)
  expect answer == diary.take_back(edit observer, numbers)
  expect repair.status == if observer.is_abandoned { Status.abandoned } else { Status.open }
}

fn wander_and_correct(guide: Guide, seed: u64) {
  strays = stray_steps(guide)
  tray_strays = strays.filter(step => step is :unfasten(_) | :fasten(_) | :lose(_))
  var rng = random.new(seed), repair = Repair(2), observer = Observer { guide }, diary = Diary {}
  for _ in 0..400 {
    if rng.below(4) == 0 {
      var numbers = draw_numbers(edit rng, diary.entries.size)
      if rng.below(4) == 0 {
        expect repair.apply(guide, :abandon) == diary.note(edit observer, :abandon)
        if rng.below(3) > 0 { numbers.push_unique(diary.entries.size) }
      }

      expect_right_correction(edit repair, edit diary, edit observer, numbers)
      if observer.is_abandoned {
        expect_right_correction(edit repair, edit diary, edit observer, [diary.entries.size])
      }

      expect_true_progress(repair, observer)
      expect_right_refits(repair, observer)
      expect_plan_to_finish(repair, observer)
      continue
    }

    step = match rng.below(6) {
      0 => Plan(guide, repair).steps[0].step
      1 | 2 => strays[rng.below(strays.size)]
      else => rng.choice(tray_strays) else continue  // A guide may have no fasteners.
    }

    if step is :finish { continue }
    place = repair.apply(guide, step) catch _ {
      expect not observer.allows(step)
      continue
    }

    expect observer.allows(step) and place == diary.note(edit observer, step)
  }
}

test "whatever is taken back, a repair of the washer is what its standing steps make it" {
  wander_and_correct(washer(), u64(each(0..100)))
}

test "whatever is taken back, a repair of any appliance is what its standing steps make it" (
  sketches: [Sketch; 6],
  seed: u64,
) {
  set_time_limit(120s)
  wander_and_correct(drawn(sketches), seed)
}
