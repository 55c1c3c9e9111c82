// Reporting steps: their replies, and what races, crashes and retries do to them.
import tasks
import server/scenarios { Reply, TestClient }
import ../samples { lid_off }
import ./helpers { is_refused, report, start_repair, with_repair }

fn take_out_one_screw(technician: TestClient, path: Str, key: Int) -> Reply {
  report(
    technician.with_header("idempotency-key", "key-{key}"),
    path,
    "unfasten rear-panel screws 1",
  )
}

test "a step gets its compartment, or the reason that it's refused" with scenarios {
  with_repair((ann, path) => {
    blocked = report(ann, path, "remove pump")
    expect is_refused(blocked, 409, "blocked", "pump has no clear way in. rear-panel is still on.")
    expect is_refused(report(ann, path, "remove drum"), 400, "unknown_part")
    expect is_refused(report(ann, path, "unfasten lid screws 3"), 409, "too_few")
    expect report(ann, path, "unfasten lid screws 2").json_at("place")
      == `{"tray":1,"compartment":1}`

    expect start_repair(ann, targets: ["drum"]).status() == 400
    expect start_repair(ann, model: "wm-2", targets: []).status() == 404
    expect ann.get("/repairs").int_at("repairs.size") == 1
  })
}

test "a step about something that the repair doesn't have is refused" with scenarios {
  with_repair((ann, path) => {
    expect is_refused(report(ann, path, "unfasten lid bolts 1"), 400, "unknown_fastener")
    expect is_refused(report(ann, path, "drop_target drum"), 409, "not_a_target")
    expect is_refused(report(ann, path, "fit_seal drum-seal"), 409, "seal_not_disturbed")
    expect is_refused(report(ann, path, "pass_test spin"), 409, "test_not_required")
    expect report(ann, path, "unfasten lid screws 2").int_at("number") == 1
  })
}

test "of two steps at once, where one would cover the other, only one is taken" with scenarios {
  with_repair((ann, path) => {
    _ = report(ann, path, "drop_target pump, {lid_off}")
    rivals = ["refit lid", "unfasten rear-panel screws 1"]
    statuses =
      simulate(only: [], () => tasks.map_index(2, i => report(ann, path, rivals[i]).status()))
    expect statuses.sorted() == [200, 409]
  })
}

test "two sets that come out at once get a compartment each" with scenarios {
  with_repair((ann, path) => {
    rivals = ["unfasten lid screws 2", "unfasten door hinge-bolts 2"]
    told = simulate(only: [], () => {
      tasks.map_index(2, i => report(ann, path, rivals[i]).int_at("place.compartment"))
    })

    expect told.sorted() == [1, 2]
    expect report(ann, path, "fasten lid screws 2").int_at("place.compartment") == told[0]
    expect report(ann, path, "fasten door hinge-bolts 2").int_at("place.compartment") == told[1]
  })
}

test "whatever fails, an acknowledged screw is counted, and a retry doesn't count it twice"
    with scenarios {
  with_repair((ann, path) => {
    _ = report(ann, path, "{lid_off}, unfasten rear-panel screws 1")

    replies = simulate(() => tasks.map_index(2, key => take_out_one_screw(ann, path, key)))
    acknowledged = replies.count(reply => reply.end is :status(200))
    expect ann.get(path).int_at("fasteners.1.in_tray") >= 1 + acknowledged

    for key in 0..2 { expect take_out_one_screw(ann, path, key).status() == 200 }
    expect ann.get(path).int_at("fasteners.1.in_tray") == 3
    expect ann.get("{path}/history").int_at("steps.size") == 5
  })
}
