// These tests break each rule in `State.rules` on purpose. The routes never do, so nothing else
// would notice if a rule were weakened or removed.
import ./samples { washer }

// Starts from a State with one guide and a day-old invitation, in which Ann has one repair, with
// a step that stands and one that was taken back, and then any `last_step`.
fn is_allowed(
  user_id: Str,
  role: Role,
  make_edit: fn(edit State),
  repair: Repair = Repair(12),
  last_step: Entry? = none,
) -> Bool {
  var before = State {}
  before.guides.put(("wm-200", 1), washer())
  before.jobs.put(("ann", "0"), job_of("ann", repair))
  put_origin(edit before, "ann")
  put_step(edit before, "ann", 1)
  put_step(edit before, "ann", 2, as_taken_back(entry_of("remove lid")))
  if last_step is some(entry) { put_step(edit before, "ann", 3, entry) }
  before.invitations.put([0; 32], Invitation { made_at: Moment.epoch() - 24h })
  var after = copy before, tx = saved_state.fake_tx(user_id, Moment.epoch(), role.rank)
  make_edit(edit after)
  saved_state.run_rules(before, after, edit tx)
  tx.broken_rule is none
}

fn job_of(owner: Str, take repair: Repair = Repair(12)) -> Private<Job> {
  Private(owner, Job { model: "wm-200", revision: 1, reference: "", repair })
}

fn add_job(edit state: State, owner: Str, number: Int) {
  state.jobs.put((owner, "{number}"), job_of(owner))
}

fn put_step(
  edit state: State,
  owner: Str,
  number: Int,
  take entry: Entry = entry_of("remove lid"),
) {
  state.steps.put((owner, "0", number), Private(owner, entry))
}

fn entry_of(words: Str) -> Entry {
  Entry { step: samples.steps(words)[0], place: none, at: Moment.epoch() }
}

fn as_taken_back(take entry: Entry, reason: Str = "Wrong tap") -> Entry {
  Entry { ..entry, taken_back: history.TakenBack { at: Moment.epoch(), reason } }
}

fn put_origin(edit state: State, owner: Str, take origin: Repair = Repair(12)) {
  state.origins.put((owner, "0"), Private(owner, origin))
}

test "only an engineer adds a guide, and nobody changes one" {
  expect is_allowed("eve", :engineer, state => state.guides.put(("wm-200", 2), washer()))
  expect not is_allowed("ann", :technician, state => state.guides.put(("wm-200", 2), washer()))
  expect not is_allowed("boss", :admin, state => state.guides.remove(("wm-200", 1)))
}

fn put_invitation(edit state: State, hash_byte: u8, made_at: Moment = Moment.epoch()) {
  state.invitations.put([hash_byte; 32], Invitation { made_at })
}

test "only an admin makes an invitation, and nobody extends one" {
  role = each(Role.all)
  expect is_allowed("eve", role, state => put_invitation(edit state, 1)) == (role is :admin)
  expect not is_allowed("eve", role, state => put_invitation(edit state, 0))
  expect not is_allowed("eve", role, state => put_invitation(edit state, 1, Moment.epoch() + 1s))
  expect is_allowed("eve", role, state => state.invitations.remove([0; 32]))
}

test "a technician can change only their own repairs" {
  expect is_allowed("ann", :technician, state => state.jobs.remove(("ann", "0")))
  expect not is_allowed("boss", :admin, state => state.jobs.remove(("ann", "0")))
  expect not is_allowed("bo", :technician, state => state.jobs.put(("bo", "1"), job_of("ann")))
}

test "a technician can change only their own histories" {
  expect is_allowed("ann", :technician, state => put_step(edit state, "ann", 3))
  expect not is_allowed("boss", :admin, state => put_step(edit state, "ann", 3))
  expect is_allowed("bo", :technician, state => put_origin(edit state, "bo"))
  expect not is_allowed("boss", :admin, state => put_origin(edit state, "bo"))
  expect not is_allowed("bo", :technician, state => {
    state.steps.put(("bo", "0", 1), Private("ann", entry_of("finish")))
  })
}

test "a step is never rewritten, and is deleted only with its repair" {
  expect not is_allowed(
    "ann",
    :technician,
    state => put_step(edit state, "ann", 1, entry_of("finish")),
  )
  expect not is_allowed("ann", :technician, state => state.steps.remove(("ann", "0", 1)))
  expect is_allowed("ann", :technician, state => {
    state.jobs.remove(("ann", "0"))
    state.steps.remove(("ann", "0", 1))
  })
}

fn may_put_step(number: Int, entry: Entry) -> Bool {
  is_allowed("ann", :technician, state => put_step(edit state, "ann", number, entry))
}

test "a step can be taken back, once and with no other edit" {
  entry = entry_of("remove lid")
  expect may_put_step(1, as_taken_back(entry))
  expect not may_put_step(1, as_taken_back(entry_of("finish")))
  expect not may_put_step(1, as_taken_back(Entry { ..entry, at: entry.at + 1s }))
  expect not may_put_step(2, entry) and not may_put_step(2, as_taken_back(entry, "Wrong part"))
}

test "a repair's origin is never rewritten, and is deleted only with it" {
  expect not is_allowed("ann", :technician, state => put_origin(edit state, "ann", Repair(2)))
  expect not is_allowed("ann", :technician, state => state.origins.remove(("ann", "0")))
  expect is_allowed("ann", :technician, state => {
    state.jobs.remove(("ann", "0"))
    state.origins.remove(("ann", "0"))
  })
}

// Gives Ann's repair this model and revision, or starts another one with them.
fn put_job(edit state: State, id: Str, model: Id, revision: Int) {
  state.jobs.put(("ann", id), Private("ann", Job {
    model,
    revision,
    reference: "new",
    repair: Repair(12),
  }))
}

fn add_guides(edit state: State) {
  for key in [("wm-200", 2), ("wm-300", 1)] { state.guides.put(key, washer()) }
}

test "a repair begins on its model's latest guide, and keeps to it" {
  (id, model, revision) = (each("0", "1"), each("wm-200", "wm-300", "wm-400"), each(0..=3))
  allowed: List<(Text, Int)> = if id == "0" {
    [("wm-200", 1)]
  } else {
    [("wm-200", 2), ("wm-300", 1)]
  }

  expect allowed.has((model, revision)) == is_allowed("ann", :engineer, state => {
    add_guides(edit state)
    put_job(edit state, id, model, revision)
  })
}

test "a closed repair can be deleted, but not started over" {
  closed = samples.after(washer(), each("finish", "abandon"))
  expect is_allowed("ann", :technician, state => state.jobs.remove(("ann", "0")), repair: closed)
  expect not is_allowed(
    "ann",
    :technician,
    state => put_job(edit state, "0", "wm-200", 1),
    repair: closed,
  )
}

test "a closed repair is edited only by a change that takes back its abandon" {
  (closing, last, taken_back) =
    (each("finish", "abandon"), each("finish", "abandon", "remove lid"), each(1, 3))
  allowed = is_allowed(
    "ann",
    :technician,
    state => {
      put_job(edit state, "0", "wm-200", 1)
      entry = entry_of(if taken_back == 1 { "remove lid" } else { last })
      put_step(edit state, "ann", taken_back, as_taken_back(entry))
    },
    repair: samples.after(washer(), closing),
    last_step: entry_of(last),
  )

  expect allowed == (closing == "abandon" and last == "abandon" and taken_back == 3)
}

test "an abandon that was taken back earlier doesn't let a closed repair be edited" {
  expect not is_allowed(
    "ann",
    :technician,
    state => put_job(edit state, "0", "wm-200", 1),
    repair: samples.after(washer(), "abandon"),
    last_step: as_taken_back(entry_of("abandon")),
  )
}

test "a technician has at most 10,000 repairs" {
  expect is_allowed(
    "ann",
    :technician,
    state => for i in 1..10_000 { add_job(edit state, "ann", i) },
  )
  expect not is_allowed(
    "ann",
    :technician,
    state => for i in 1..10_001 { add_job(edit state, "ann", i) },
  )
}

test "a removed member's repairs and histories are deleted, and nobody else's are" {
  var state = State {}, tx = saved_state.fake_tx("ann", Moment.epoch())
  for owner in ["ann", "bo"] {
    add_job(edit state, owner, 0)
    put_origin(edit state, owner)
    for number in 1..=2_500 { put_step(edit state, owner, number) }
  }

  while state.remove_member(edit tx, "ann") {}
  expect state.steps.size() == 2_500 and state.steps.count_under("bo") == 2_500
  expect state.origins.all().keys() == [("bo", "0")]
  expect state.jobs.size() == 1 and state.jobs.has(("bo", "0"))
}
