// Starting, listing and deleting repairs.
import server/scenarios
import ../samples { lid_off, washer_json }
import ./helpers { is_refused, publish, report, start_repair, with_repair }

test "a repair keeps the revision that it began with" with scenarios {
  with_repair((ann, path) => {
    publish(washer_json().replace(`"lid"`, `"worktop"`))
    expect report(ann, path, lid_off).status() == 200
    expect start_repair(ann, targets: ["worktop"]).status() == 201
    expect ann.get("/repairs").int_at("repairs.0.revision") == 2
  })
}

test "only a closed repair can be deleted" with scenarios {
  with_repair((ann, path) => {
    expect is_refused(ann.delete(path), 409, "still_open")
    expect report(ann, path, "abandon").text_at("status") == "abandoned"
    expect ann.delete(path).status() == 204
    expect ann.get("/repairs").int_at("repairs.size") == 0
  })
}
