// These tests run the real server on a simulated network, disk and clock.
import json
import tasks
import server/access_test { Customer }
import server/request_search
import server/scenarios {
  TestClient, anonymous, as_user, kill, minute, power_loss, start, stored_rows, wait,
}
import server/two_worlds
import ./samples { lid_off, rear_off, steps, washer_json }
import ./scenes/helpers {
  correct, follow_plan, is_refused, join, leave, log_in, new_code, path_of, planned_tests, publish,
  report, sign_up, start_repair, take_back, with_repair,
}

const admin_settings: List<Text> = ["ADMIN_NAME=boss", "ADMIN_PASSWORD=boss password"]

pub fn with_server(scenario: fn()) { scenarios.run(main, settings: admin_settings, scenario) }

test "a repair is hidden from other technicians and from the admin" with scenarios {
  with_repair((ann, path) => {
    _ = report(ann, path, "add_target heater")
    for other in [sign_up("bo"), log_in("boss")] {
      replies = [
        other.get(path),
        other.get("{path}/plan"),
        other.get("{path}/history"),
        report(other, path, "abandon"),
        take_back(other, path, [1]),
        other.delete(path),
      ]
      expect replies.all(reply => reply.status() == 404)
    }
  })
}

test "each accepted step gets a number, and the history lists them in pages" with scenarios {
  with_repair((ann, path) => {
    other = path_of(start_repair(ann))
    expect report(ann, other, "add_target heater").int_at("number") == 1
    expect ann.get("{path}/history").body == `{"steps":[]}`
    expect report(ann, path, "remove lid").status() == 409

    keyed = ann.with_header("idempotency-key", "key")
    for _ in 0..2 {
      expect report(keyed, path, "unfasten lid screws 2").int_at("number") == 1
    }

    wait(minute)
    expect report(ann, path, "remove lid").int_at("number") == 2

    listed = ann.get("{path}/history")
    expect listed.int_at("steps.size") == 2 and not listed.contains("taken_back")
    for at, step in steps(lid_off) {
      expect listed.int_at("steps.{at}.number") == at + 1
      expect listed.json_at("steps.{at}.step") == json.encode(step)
      time = listed.text_at("steps.{at}.at")
      expect time.starts_with("2027-03-01T09:0{at}:") and time.ends_with("Z")
    }

    expect listed.json_at("steps.0.place") == `{"tray":1,"compartment":1}`
    expect not listed.json_at("steps.1").contains("place")

    first = ann.get("{path}/history?limit=1")
    second = ann.get("{path}/history?limit=1&from={first.text_at("next")}")
    expect first.json_at("steps") == "[{listed.json_at("steps.0")}]"
    expect second.json_at("steps") == "[{listed.json_at("steps.1")}]"
      and not second.contains("next")
  })
}

test "a history outlasts its repair's closing, and goes with the repair or the account"
    with scenarios {
  with_repair((ann, path) => {
    bo = sign_up("bo")
    (other, bos) = (path_of(start_repair(ann)), path_of(start_repair(bo)))
    _ = report(ann, path, "{lid_off}, abandon")
    _ = report(ann, other, lid_off)
    _ = report(bo, bos, "abandon")
    expect ann.get("{path}/history").int_at("steps.size") == 3

    expect ann.delete(path).status() == 204 and ann.get("{path}/history").status() == 404
    expect stored_rows("steps").size == 3 and stored_rows("origins").size == 2
    expect leave(ann).status() == 204
    wait(minute)
    for name in ["jobs", "steps", "origins"] { expect stored_rows(name).size == 1 }
    expect bo.get("{bos}/history").int_at("steps.size") == 1
  })
}

test "a correction needs 1 to 50 different steps and a reason, or it changes nothing"
    with scenarios {
  with_repair((ann, path) => {
    _ = report(ann, path, lid_off)
    bad_lists: List<List<Int>> = [[], [0], [-1], [2, 2], [2, 1, 2], List.filled_by(51, i => i + 1)]
    for numbers in bad_lists { expect take_back(ann, path, numbers).status() == 400 }
    for reason in ["", "é".repeat(100) + "."] {
      expect take_back(ann, path, [2], reason).status() == 400
    }

    for body in [
      `{"take_back":[2]}`,
      `{"reason":"Wrong tap"}`,
      `{"take_back":["2"],"reason":"a"}`,
    ] {
      expect ann.post("{path}/corrections", body).status() == 400
    }

    expect correct(ann, path, [2, 99]) == "unknown_step"
    expect correct(ann, path, [Int.max_value()]) == "unknown_step"
    expect correct(ann, path, List.filled_by(50, i => i + 1)) == "unknown_step"
    expect ann.get(path).json_at("parts_off") == `["lid"]`
    expect take_back(ann, path, [2], "é".repeat(100)).body == `{"returned":[]}`
  })
}

test "a correction gets the first error that applies, whatever the order of its numbers"
    with scenarios {
  with_repair((ann, path) => {
    _ = report(ann, path, "{lid_off}, add_target heater")
    expect correct(ann, path, [3]) == "returned"
    expect correct(ann, path, [1]) == "step_depends 2"
    expect correct(ann, path, [1, 3]) == "already_taken_back"
    expect correct(ann, path, [1, 3, 9]) == "unknown_step"
    _ = report(ann, path, "abandon")
    expect correct(ann, path, [1, 3, 9]) == "closed"
    expect correct(ann, path, [1, 3, 4, 9]) == "unknown_step"
    expect correct(ann, path, [1, 3, 4]) == "already_taken_back"
    expect correct(ann, path, [1, 4]) == "step_depends 2"
  })
}

test "taking back a part's removal lets off its seal and test, and outlasts a crash"
    with scenarios {
  with_repair((ann, path) => {
    _ = report(ann, path, "{lid_off}, unfasten door hinge-bolts 2, remove door")
    _ = report(ann, path, "unfasten front-panel screws 4, remove front-panel")
    for owed in ["BOOT-4", "door-leak"] { expect ann.get("{path}/plan").contains(owed) }

    wait(minute)
    expect correct(ann, path, [6]) == "returned"
    shown = ann.get(path)
    expect shown.json_at("parts_off") == `["lid","door"]`
    expect shown.json_at("seals_to_replace") == "[]" and shown.json_at("tests") == `{}`
    for owed in ["BOOT-4", "door-leak"] { expect not ann.get("{path}/plan").contains(owed) }
    listed = ann.get("{path}/history")
    expect listed.int_at("steps.size") == 6
    expect listed.text_at("steps.5.at").starts_with("2027-03-01T09:00:")
    expect listed.text_at("steps.5.taken_back.at").starts_with("2027-03-01T09:01:")
    expect listed.text_at("steps.5.taken_back.reason") == "Wrong tap"

    power_loss()
    start([])
    expect ann.get(path).body == shown.body and ann.get("{path}/history").body == listed.body
    expect correct(ann, path, [6]) == "already_taken_back"
    fastened = report(ann, path, "fasten front-panel screws 4")
    expect fastened.int_at("number") == 7 and fastened.int_at("place.compartment") == 3
  })
}

test "a step is taken back only along with those that depend on it" with scenarios {
  with_repair((ann, path) => {
    _ = report(ann, path, "{lid_off}, {rear_off}")
    expect correct(ann, path, [2]) == "step_depends 3"
    why = "Step 3 would have been refused: rear-panel has no clear way in. lid is still on."
    expect is_refused(take_back(ann, path, [2]), 409, "step_depends", why)
    expect correct(ann, path, [1, 4]) == "step_depends 2"
    expect ann.get(path).json_at("parts_off") == `["lid","rear-panel"]`
    expect not ann.get("{path}/history").contains("taken_back")

    expect correct(ann, path, [4, 2, 3]) == "returned"
    expect ann.get(path).json_at("parts_off") == "[]"
    expect ann.get(path).int_at("fasteners.0.place.compartment") == 1
    expect ann.get("{path}/plan").json_at("steps.0.step") == `{"action":"remove","part":"lid"}`
  })
}

test "a correction leaves screws where they lie, and frees an emptied compartment" with scenarios {
  with_repair((ann, path) => {
    _ = report(ann, path, "unfasten door hinge-bolts 2, {lid_off}")
    expect correct(ann, path, [1]) == "returned"
    expect ann.get(path).int_at("fasteners.0.place.compartment") == 2

    plan = ann.get("{path}/plan")
    before_tests = "steps.{plan.int_at("steps.size") - 4}"
    expect plan.json_at("{before_tests}.step") == json.encode(steps("fasten lid screws 2")[0])
    expect plan.int_at("{before_tests}.place.compartment") == 2
    next = report(ann, path, "unfasten rear-panel screws 4")
    expect next.int_at("number") == 4 and next.int_at("place.compartment") == 1
  })
}

test "screws that weren't lost return to their compartment, unless it's taken" with scenarios {
  with_repair((ann, path) => {
    _ = report(ann, path, "unfasten lid screws 2, lose lid screws 2")
    expect ann.get("{path}/plan").json_at("replacements").contains(`"T20-12","needed":2`)
    expect take_back(ann, path, [2]).body
      == `{"returned":[{"part":"lid","fastener":"screws","place":{"tray":1,"compartment":1}}]}`
    expect not ann.get("{path}/plan").json_at("replacements").contains("T20-12")

    _ = report(ann, path, "lose lid screws 2, unfasten door hinge-bolts 2")
    expect correct(ann, path, [3]) == "returned lid screws 2"
    expect report(ann, path, "fasten door hinge-bolts 2").int_at("place.compartment") == 1
    expect ann.get("{path}/history").int_at("steps.0.place.compartment") == 1
  })
}

test "tests pass again once the step that undid them is taken back" with scenarios {
  with_repair(target: "heater", (ann, path) => {
    follow_plan(ann, path, steps_left: 1)
    _ = report(ann, path, "unfasten lid screws 1")
    expect planned_tests(ann, path) == "leak due, insulation due"

    expect correct(ann, path, [17]) == "returned"
    expect planned_tests(ann, path) == "leak passed, insulation passed"
    expect ann.get("{path}/plan").int_at("steps.size") == 1
    expect correct(ann, path, [8]) == "step_depends 9"
    expect correct(ann, path, [10]) == "step_depends 11"
    expect report(ann, path, "finish").int_at("number") == 18
    expect correct(ann, path, [18]) == "closed"
    expect ann.get("{path}/history").int_at("steps.size") == 18
  })
}

test "of a correction and a step that depends on what it takes back, only one is taken"
    with scenarios {
  with_repair((ann, path) => {
    _ = report(ann, path, "unfasten lid screws 2")
    statuses = simulate(only: [], () => tasks.map_index(3, i => {
      (if i == 0 { report(ann, path, "remove lid") } else { take_back(ann, path, [1]) }).status()
    }))

    expect statuses.sorted() == [200, 409, 409]
    expect ann.get(path).json_at("parts_off") == if statuses[0] == 200 { `["lid"]` } else { "[]" }
    expect ann.get("{path}/history").contains("taken_back") == (statuses[0] == 409)
  })
}

test "whatever fails, a correction is saved whole or not at all, and a retry counts once"
    with scenarios {
  with_repair((ann, path) => {
    keyed = ann.with_header("idempotency-key", "key")
    _ = report(ann, path, "{lid_off}, lose lid screws 2")

    reply = simulate(() => take_back(keyed, path, [2, 3]))
    is_saved = ann.get(path).json_at("parts_off") == "[]"
    expect is_saved or reply.end is not :status(200)
    expect ann.get("{path}/history").body.count("taken_back") == if is_saved { 2 } else { 0 }
    for _ in 0..2 {
      expect correct(keyed, path, [2, 3]) == "returned lid screws 1"
    }

    expect ann.get(path).int_at("fasteners.0.in_tray") == 2
  })
}

test "an abandon that was a mistake can be taken back, even after a restart" with scenarios {
  with_repair((ann, path) => {
    _ = report(ann, path, "{lid_off}, {rear_off}")
    plan = ann.get("{path}/plan").body
    expect report(ann, path, "abandon").int_at("number") == 5
    expect correct(ann, path, [4]) == "closed"
    expect correct(ann, path, [5, 9]) == "unknown_step"
    expect correct(ann, path, [5, 2]) == "step_depends 3"
    expect ann.get(path).text_at("status") == "abandoned"

    kill()
    start([])
    expect take_back(ann, path, [5]).body == `{"returned":[]}`
    expect ann.get(path).text_at("status") == "open" and ann.get("{path}/plan").body == plan
    expect ann.get("{path}/history").text_at("steps.4.taken_back.reason") == "Wrong tap"
    expect is_refused(ann.delete(path), 409, "still_open")
    next = report(ann, path, "unfasten pump bolts 3")
    expect next.int_at("number") == 6 and next.int_at("place.compartment") == 3
  })
}

test "only the standing abandon reopens a repair, and other steps can go with it" with scenarios {
  with_repair((ann, path) => {
    _ = report(ann, path, "{lid_off}, {rear_off}, abandon")
    expect correct(ann, path, [3, 4, 5]) == "returned"
    shown = ann.get(path)
    expect shown.text_at("status") == "open" and shown.json_at("parts_off") == `["lid"]`
    expect shown.int_at("fasteners.size") == 1
    expect shown.int_at("fasteners.0.place.compartment") == 1

    expect report(ann, path, "abandon").int_at("number") == 6
    expect correct(ann, path, [5]) == "closed"
    expect correct(ann, path, [5, 6]) == "already_taken_back"
    expect correct(ann, path, [6]) == "returned"

    follow_plan(ann, path)
    expect correct(ann, path, [ann.get("{path}/history").int_at("steps.size")]) == "closed"
  })
}

test "of a deletion and two corrections of one abandon at once, only one is taken" with scenarios {
  with_repair((ann, path) => {
    _ = report(ann, path, "abandon")
    statuses = simulate(only: [], () => tasks.map_index(3, i => {
      (if i == 0 { ann.delete(path) } else { take_back(ann, path, [1]) }).status()
    }))

    if statuses[0] == 204 {
      expect statuses == [204, 404, 404] and stored_rows("steps").is_empty()
    } else {
      expect statuses.sorted() == [200, 409, 409] and ann.get(path).text_at("status") == "open"
    }
  })
}

// A plan shows only a guide's words, so for a leak of one to be noticed, they name the customer.
// Returns the model.
fn publish_guide_naming(customer: Str) -> Text {
  model = "wm-{customer.size}{customer.bytes.sum(byte => Int(byte))}"
  publish(washer_json().replace("wm-200", model).replace("Drain the sump", "Ask {customer}"))
  model
}

const each_kind_of_step = """
  drop_target pump, add_target lid, seize lid screws 2, free lid screws 1, drill_out lid screws 1,
  unfasten lid screws 1, remove lid, replace lid, unfasten rear-panel screws 4, remove rear-panel,
  unfasten heater nut 1, remove heater, lose heater nut 1, fit_seal heater-gasket,
  spoil_seal heater-gasket, fit_seal heater-gasket, refit heater,
  fasten_new heater nut 1, refit rear-panel, fasten rear-panel screws 4, refit lid,
  fasten lid screws 1, fasten_new lid screws 1, fail_test leak, pass_test leak,
  leave_on door, allow_off door, finish
  """

test "each kind of step is refused to others, just when its technician could take it"
    with scenarios {
  with_repair((ann, path) => {
    others = [sign_up("bo"), log_in("boss")]
    for step in each_kind_of_step.split(',') {
      before = ann.get(path).body
      for other in others { expect report(other, path, step).status() == 404 }
      expect ann.get(path).body == before and report(ann, path, step).status() == 200
    }

    for other in others { expect other.delete(path).status() == 404 }
    expect ann.delete(path).status() == 204
  })
}

// The tests below find each route by themselves, and copy these requests where they need to.
fn set_up_customer(name: Str) -> Customer {
  (owner, spare) = (sign_up(name), log_in(name))
  [open, closed, deleted, finished] = List.filled_by(4, _ => {
    publish(washer_json())
    path_of(start_repair(owner, reference: "job of {name}"))
  }) else panic("there are four")

  _ = owner.get("/guides/wm-200/1")
  _ = report(owner, open, "{lid_off}, seize rear-panel screws 1, add_target heater")
  _ = report(owner, open, "lose lid screws 2")
  expect take_back(owner, open, [5], "slip of {name}").status() == 200
  _ = owner.get("{open}/history")
  for path in [closed, deleted] { _ = report(owner, path, "abandon") }
  _ = owner.delete(deleted)
  _ = owner.get("{path_of(start_repair(owner, publish_guide_naming(name)))}/plan")
  expect report(owner, finished, each_kind_of_step).text_at("status") == "finished"

  joined = join("former-{name}", new_code())
  role_path = "/members/{joined.text_at("id")}/role"
  expect log_in("boss").put(role_path, `{"role":"engineer"}`).status() == 204
  expect leave(as_user("former-{name}").with_login(joined)).status() == 204

  Customer {
    people: [owner],
    leavers: [(spare, spare.new_request("POST", "/logout", ""))],
    staff: [log_in("boss")],
    staff_only: ["POST /guides", "POST /invitations", "GET /members", "PUT /members/:id/role"],
  }
}

test "each route keeps technicians apart" with scenarios {
  set_time_limit(5m)
  access_test.run(with_server, set_up_customer, [
    :shared("GET /guides/*"),
    :shared_input("POST /join", "invitation"),  // A fresh code admits whoever holds it.
  ])
}

test "no sequence of requests breaks a rule" (seed: request_search.Seed) with scenarios {
  request_search.run(with_server, seed, set_up_customer)
}

fn try_each_route(client: TestClient, path: Str) {
  _ = client.get(path)
  _ = client.get("{path}/plan")
  _ = client.get("{path}/history")
  _ = client.delete(path)
  for step in ["unfasten lid screws 2", "abandon"] { _ = report(client, path, step) }
  _ = client.delete(path)
  _ = take_back(client, path, [1], reason: "lid")
}

// two_worlds tries every word of a scene in every route, and gives up if that's too many requests.
// So these scenes log the admin in just once, and have a guide of few words.
const box_json = `{"model":"box","parts":{"lid":{"part_number":"lid",`
  + `"fasteners":{"screws":{"part_number":"screws","count":2}}}}}`

test "nobody else can tell that Ann has started a repair" with scenarios {
  set_time_limit(5m)
  two_worlds.run(with_server, worlds => {
    boss = log_in("boss")
    (ann, bo) = (sign_up("ann", boss), sign_up("bo", boss))
    _ = boss.post("/guides", box_json)
    own = path_of(start_repair(bo, "box", ["lid"]))
    started = worlds.secretly(
      owner: ann,
      outsiders: [bo, boss, anonymous()],
      () => start_repair(ann, "box", ["lid"]),
    )

    for other in [bo, boss] { try_each_route(other, path_of(started)) }
    try_each_route(bo, own)
  })
}

test "nobody else can tell whether Ann's repair is closed" with scenarios {
  set_time_limit(5m)
  two_worlds.run(with_server, worlds => {
    boss = log_in("boss")
    (ann, bo) = (sign_up("ann", boss), sign_up("bo", boss))
    _ = boss.post("/guides", box_json)
    path = path_of(start_repair(ann, "box", ["lid"]))
    own = path_of(start_repair(bo, "box", ["lid"]))
    _ = worlds.secretly_either(
      owner: ann,
      outsiders: [bo, boss, anonymous()],
      () => report(ann, path, "abandon"),
      () => report(ann, path, "unfasten lid screws 1"),
    )

    for other in [bo, boss] { try_each_route(other, path) }
    try_each_route(bo, own)
  })
}

test "nobody else can tell whether Ann took a step back or reported another" with scenarios {
  set_time_limit(5m)
  two_worlds.run(with_server, worlds => {
    boss = log_in("boss")
    (ann, bo) = (sign_up("ann", boss), sign_up("bo", boss))
    _ = boss.post("/guides", `{"model":"box","parts":{"lid":{"part_number":"lid"}}}`)
    paths = [ann, bo].map(technician => path_of(start_repair(technician, "box", ["lid"])))

    _ = report(ann, paths[0], "remove lid")
    _ = worlds.secretly_either(
      owner: ann,
      outsiders: [bo, boss, anonymous()],
      () => take_back(ann, paths[0], [1]),
      () => report(ann, paths[0], "replace lid"),
    )

    for other in [bo, boss] {
      for path in paths {
        _ = report(other, path, "remove lid")
        for number in 1..=2 { _ = take_back(other, path, [number]) }
        _ = other.get("{path}/history")
        _ = other.delete(path)
      }
    }
  })
}
