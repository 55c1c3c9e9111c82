// Taking steps back, an abandon among them.
import json
import tasks
import server/scenarios { kill, minute, power_loss, start, stored_rows, wait }
import ../samples { lid_off, rear_off, steps }
import ./helpers { correct, follow_plan, is_refused, planned_tests, report, take_back, with_repair }

test "a correction needs 1 to 50 different steps and a reason, or it changes nothing"
    with scenarios {
  with_repair((ann, path) => {
    _ = report(ann, path, lid_off)
    bad_lists: List<List<Int>> = [[], [0], [-1], [2, 2], [2, 1, 2], List.filled_by(51, i => i + 1)]
    for numbers in bad_lists { expect take_back(ann, path, numbers).status() == 400 }
    for reason in ["", "é".repeat(100) + "."] {
      expect take_back(ann, path, [2], reason).status() == 400
    }

    for body in [
      `{"take_back":[2]}`,
      `{"reason":"Wrong tap"}`,
      `{"take_back":["2"],"reason":"a"}`,
    ] {
      expect ann.post("{path}/corrections", body).status() == 400
    }

    expect correct(ann, path, [2, 99]) == "unknown_step"
    expect correct(ann, path, [Int.max_value()]) == "unknown_step"
    expect correct(ann, path, List.filled_by(50, i => i + 1)) == "unknown_step"
    expect ann.get(path).json_at("parts_off") == `["lid"]`
    expect take_back(ann, path, [2], "é".repeat(100)).body == `{"returned":[]}`
  })
}

test "a correction gets the first error that applies, whatever the order of its numbers"
    with scenarios {
  with_repair((ann, path) => {
    _ = report(ann, path, "{lid_off}, add_target heater")
    expect correct(ann, path, [3]) == "returned"
    expect correct(ann, path, [1]) == "step_depends 2"
    expect correct(ann, path, [1, 3]) == "already_taken_back"
    expect correct(ann, path, [1, 3, 9]) == "unknown_step"
    _ = report(ann, path, "abandon")
    expect correct(ann, path, [1, 3, 9]) == "closed"
    expect correct(ann, path, [1, 3, 4, 9]) == "unknown_step"
    expect correct(ann, path, [1, 3, 4]) == "already_taken_back"
    expect correct(ann, path, [1, 4]) == "step_depends 2"
  })
}

test "a step is taken back only along with those that depend on it" with scenarios {
  with_repair((ann, path) => {
    _ = report(ann, path, "{lid_off}, {rear_off}")
    expect correct(ann, path, [2]) == "step_depends 3"
    why = "Step 3 would have been refused: rear-panel has no clear way in. lid is still on."
    expect is_refused(take_back(ann, path, [2]), 409, "step_depends", why)
    expect correct(ann, path, [1, 4]) == "step_depends 2"
    expect ann.get(path).json_at("parts_off") == `["lid","rear-panel"]`
    expect not ann.get("{path}/history").contains("taken_back")

    expect correct(ann, path, [4, 2, 3]) == "returned"
    expect ann.get(path).json_at("parts_off") == "[]"
    expect ann.get(path).int_at("fasteners.0.place.compartment") == 1
    expect ann.get("{path}/plan").json_at("steps.0.step") == `{"action":"remove","part":"lid"}`
  })
}

test "taking back a part's removal lets off its seal and test, and outlasts a crash"
    with scenarios {
  with_repair((ann, path) => {
    _ = report(ann, path, "{lid_off}, unfasten door hinge-bolts 2, remove door")
    _ = report(ann, path, "unfasten front-panel screws 4, remove front-panel")
    for owed in ["BOOT-4", "door-leak"] { expect ann.get("{path}/plan").contains(owed) }

    wait(minute)
    expect correct(ann, path, [6]) == "returned"
    shown = ann.get(path)
    expect shown.json_at("parts_off") == `["lid","door"]`
    expect shown.json_at("seals_to_replace") == "[]" and shown.json_at("tests") == `{}`
    for owed in ["BOOT-4", "door-leak"] { expect not ann.get("{path}/plan").contains(owed) }
    listed = ann.get("{path}/history")
    expect listed.int_at("steps.size") == 6
    expect listed.text_at("steps.5.at").starts_with("2027-03-01T09:00:")
    expect listed.text_at("steps.5.taken_back.at").starts_with("2027-03-01T09:01:")
    expect listed.text_at("steps.5.taken_back.reason") == "Wrong tap"

    power_loss()
    start([])
    expect ann.get(path).body == shown.body and ann.get("{path}/history").body == listed.body
    expect correct(ann, path, [6]) == "already_taken_back"
    fastened = report(ann, path, "fasten front-panel screws 4")
    expect fastened.int_at("number") == 7 and fastened.int_at("place.compartment") == 3
  })
}

test "tests pass again once the step that undid them is taken back" with scenarios {
  with_repair(target: "heater", (ann, path) => {
    follow_plan(ann, path, steps_left: 1)
    _ = report(ann, path, "unfasten lid screws 1")
    expect planned_tests(ann, path) == "leak due, insulation due"

    expect correct(ann, path, [17]) == "returned"
    expect planned_tests(ann, path) == "leak passed, insulation passed"
    expect ann.get("{path}/plan").int_at("steps.size") == 1
    expect correct(ann, path, [8]) == "step_depends 9"
    expect correct(ann, path, [10]) == "step_depends 11"
    expect report(ann, path, "finish").int_at("number") == 18
    expect correct(ann, path, [18]) == "closed"
    expect ann.get("{path}/history").int_at("steps.size") == 18
  })
}

test "a correction leaves screws where they lie, and frees an emptied compartment" with scenarios {
  with_repair((ann, path) => {
    _ = report(ann, path, "unfasten door hinge-bolts 2, {lid_off}")
    expect correct(ann, path, [1]) == "returned"
    expect ann.get(path).int_at("fasteners.0.place.compartment") == 2

    plan = ann.get("{path}/plan")
    before_tests = "steps.{plan.int_at("steps.size") - 4}"
    expect plan.json_at("{before_tests}.step") == json.encode(steps("fasten lid screws 2")[0])
    expect plan.int_at("{before_tests}.place.compartment") == 2
    next = report(ann, path, "unfasten rear-panel screws 4")
    expect next.int_at("number") == 4 and next.int_at("place.compartment") == 1
  })
}

test "screws that weren't lost return to their compartment, unless it's taken" with scenarios {
  with_repair((ann, path) => {
    _ = report(ann, path, "unfasten lid screws 2, lose lid screws 2")
    expect ann.get("{path}/plan").json_at("replacements").contains(`"T20-12","needed":2`)
    expect take_back(ann, path, [2]).body
      == `{"returned":[{"part":"lid","fastener":"screws","place":{"tray":1,"compartment":1}}]}`
    expect not ann.get("{path}/plan").json_at("replacements").contains("T20-12")

    _ = report(ann, path, "lose lid screws 2, unfasten door hinge-bolts 2")
    expect correct(ann, path, [3]) == "returned lid screws 2"
    expect report(ann, path, "fasten door hinge-bolts 2").int_at("place.compartment") == 1
    expect ann.get("{path}/history").int_at("steps.0.place.compartment") == 1
  })
}

test "an abandon that was a mistake can be taken back, even after a restart" with scenarios {
  with_repair((ann, path) => {
    _ = report(ann, path, "{lid_off}, {rear_off}")
    plan = ann.get("{path}/plan").body
    expect report(ann, path, "abandon").int_at("number") == 5
    expect correct(ann, path, [4]) == "closed"
    expect correct(ann, path, [5, 9]) == "unknown_step"
    expect correct(ann, path, [5, 2]) == "step_depends 3"
    expect ann.get(path).text_at("status") == "abandoned"

    kill()
    start([])
    expect take_back(ann, path, [5]).body == `{"returned":[]}`
    expect ann.get(path).text_at("status") == "open" and ann.get("{path}/plan").body == plan
    expect ann.get("{path}/history").text_at("steps.4.taken_back.reason") == "Wrong tap"
    expect is_refused(ann.delete(path), 409, "still_open")
    next = report(ann, path, "unfasten pump bolts 3")
    expect next.int_at("number") == 6 and next.int_at("place.compartment") == 3
  })
}

test "only the standing abandon reopens a repair, and other steps can go with it" with scenarios {
  with_repair((ann, path) => {
    _ = report(ann, path, "{lid_off}, {rear_off}, abandon")
    expect correct(ann, path, [3, 4, 5]) == "returned"
    shown = ann.get(path)
    expect shown.text_at("status") == "open" and shown.json_at("parts_off") == `["lid"]`
    expect shown.int_at("fasteners.size") == 1
    expect shown.int_at("fasteners.0.place.compartment") == 1

    expect report(ann, path, "abandon").int_at("number") == 6
    expect correct(ann, path, [5]) == "closed"
    expect correct(ann, path, [5, 6]) == "already_taken_back"
    expect correct(ann, path, [6]) == "returned"

    follow_plan(ann, path)
    expect correct(ann, path, [ann.get("{path}/history").int_at("steps.size")]) == "closed"
  })
}

test "screws return to the tray when their loss is taken back along with an abandon"
    with scenarios {
  with_repair((ann, path) => {
    expect report(ann, path, "unfasten lid screws 2, lose lid screws 2, abandon").int_at("number")
      == 3
    expect take_back(ann, path, [2, 3]).body
      == `{"returned":[{"part":"lid","fastener":"screws","place":{"tray":1,"compartment":1}}]}`
    expect ann.get(path).text_at("status") == "open"
  })
}

test "of a correction and a step that depends on what it takes back, only one is taken"
    with scenarios {
  with_repair((ann, path) => {
    _ = report(ann, path, "unfasten lid screws 2")
    statuses = simulate(only: [], () => tasks.map_index(3, i => {
      (if i == 0 { report(ann, path, "remove lid") } else { take_back(ann, path, [1]) }).status()
    }))

    expect statuses.sorted() == [200, 409, 409]
    expect ann.get(path).json_at("parts_off") == if statuses[0] == 200 { `["lid"]` } else { "[]" }
    expect ann.get("{path}/history").contains("taken_back") == (statuses[0] == 409)
  })
}

test "of a deletion and two corrections of one abandon at once, only one is taken" with scenarios {
  with_repair((ann, path) => {
    _ = report(ann, path, "abandon")
    statuses = simulate(only: [], () => tasks.map_index(3, i => {
      (if i == 0 { ann.delete(path) } else { take_back(ann, path, [1]) }).status()
    }))

    if statuses[0] == 204 {
      expect statuses == [204, 404, 404] and stored_rows("steps").is_empty()
    } else {
      expect statuses.sorted() == [200, 409, 409] and ann.get(path).text_at("status") == "open"
    }
  })
}

test "whatever fails, a correction is saved whole or not at all, and a retry counts once"
    with scenarios {
  with_repair((ann, path) => {
    keyed = ann.with_header("idempotency-key", "key")
    _ = report(ann, path, "{lid_off}, lose lid screws 2")

    reply = simulate(() => take_back(keyed, path, [2, 3]))
    is_saved = ann.get(path).json_at("parts_off") == "[]"
    expect is_saved or reply.end is not :status(200)
    expect ann.get("{path}/history").body.count("taken_back") == if is_saved { 2 } else { 0 }
    for _ in 0..2 {
      expect correct(keyed, path, [2, 3]) == "returned lid screws 1"
    }

    expect ann.get(path).int_at("fasteners.0.in_tray") == 2
  })
}
