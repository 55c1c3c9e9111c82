// Starting, listing and deleting repairs.
import server/scenarios { Reply }
import ../main { with_server }
import ../samples { lid_off, steps, washer_json }
import ./helpers {
  is_refused, path_of, planned_steps, publish, report, sign_up, start_repair, with_repair,
}

// Each one's reference and status, as in "A open".
fn listed_repairs(page: Reply) -> List<Text> {
  List.filled_by(page.int_at("repairs.size"), at => {
    "{page.text_at("repairs.{at}.reference")} {page.text_at("repairs.{at}.status")}"
  })
}

test "a tray has 1 to 1,000 compartments, and a reference at most 200 bytes" with scenarios {
  with_repair((ann, _) => {
    for size in [1, 1_000] { expect start_repair(ann, tray_size: size).status() == 201 }
    for size in [0, 1_001] { expect start_repair(ann, tray_size: size).status() == 400 }
    expect start_repair(ann, reference: "é".repeat(100)).status() == 201
    expect start_repair(ann, reference: "é".repeat(100) + ".").status() == 400
  })
}

test "a repair's first targets are listed once each, aren't steps, and may be none" with scenarios {
  with_repair((ann, _) => {
    path = path_of(start_repair(ann, targets: ["pump", "heater", "pump"]))
    expect ann.get(path).json_at("targets") == `["pump","heater"]`
    expect ann.get("{path}/history").body == `{"steps":[]}`

    started = start_repair(ann, targets: [])
    expect started.status() == 201 and planned_steps(ann, path_of(started), "") == steps("finish")
  })
}

test "a repair keeps the revision that it began with" with scenarios {
  with_repair((ann, path) => {
    publish(washer_json().replace(`"lid"`, `"worktop"`))
    expect report(ann, path, lid_off).status() == 200
    expect start_repair(ann, targets: ["worktop"]).status() == 201
    expect ann.get("/repairs").int_at("repairs.0.revision") == 2
  })
}

test "a technician's own repairs are listed newest first, in pages" with scenarios {
  with_server(() => {
    publish(washer_json())
    (ann, bob) = (sign_up("ann"), sign_up("bob"))
    paths = ["A", "B", "C"].map(reference => path_of(start_repair(ann, reference: reference)))
    _ = report(ann, paths[1], "abandon")

    first = ann.get("/repairs?limit=2")
    expect listed_repairs(first) == ["C open", "B abandoned"]
    rest = ann.get("/repairs?limit=2&from={first.text_at("next")}")
    expect listed_repairs(rest) == ["A open"] and not rest.body.contains(`"next"`)
    expect bob.get("/repairs").body == `{"repairs":[]}`
  })
}

test "only a closed repair can be deleted" with scenarios {
  with_repair((ann, path) => {
    expect is_refused(ann.delete(path), 409, "still_open")
    expect report(ann, path, "abandon").text_at("status") == "abandoned"
    expect ann.delete(path).status() == 204
    expect ann.get("/repairs").int_at("repairs.size") == 0
  })
}
