// Reading a repair's history, and how long it's kept.
import json
import server/scenarios { minute, stored_rows, wait }
import ../samples { lid_off, steps }
import ./helpers { leave, path_of, report, sign_up, start_repair, with_repair }

test "each accepted step gets a number, and the history lists them in pages" with scenarios {
  with_repair((ann, path) => {
    other = path_of(start_repair(ann))
    expect report(ann, other, "add_target heater").int_at("number") == 1
    expect ann.get("{path}/history").body == `{"steps":[]}`
    expect report(ann, path, "remove lid").status() == 409

    keyed = ann.with_header("idempotency-key", "key")
    for _ in 0..2 {
      expect report(keyed, path, "unfasten lid screws 2").int_at("number") == 1
    }

    wait(minute)
    expect report(ann, path, "remove lid").int_at("number") == 2

    listed = ann.get("{path}/history")
    expect listed.int_at("steps.size") == 2 and not listed.contains("taken_back")
    for at, step in steps(lid_off) {
      expect listed.int_at("steps.{at}.number") == at + 1
      expect listed.json_at("steps.{at}.step") == json.encode(step)
      time = listed.text_at("steps.{at}.at")
      expect time.starts_with("2027-03-01T09:0{at}:") and time.ends_with("Z")
    }

    expect listed.json_at("steps.0.place") == `{"tray":1,"compartment":1}`
    expect not listed.json_at("steps.1").contains("place")

    first = ann.get("{path}/history?limit=1")
    second = ann.get("{path}/history?limit=1&from={first.text_at("next")}")
    expect first.json_at("steps") == "[{listed.json_at("steps.0")}]"
    expect second.json_at("steps") == "[{listed.json_at("steps.1")}]"
      and not second.contains("next")
  })
}

test "a history outlasts its repair's closing, and goes with the repair or the account"
    with scenarios {
  with_repair((ann, path) => {
    bo = sign_up("bo")
    (other, bos) = (path_of(start_repair(ann)), path_of(start_repair(bo)))
    _ = report(ann, path, "{lid_off}, abandon")
    _ = report(ann, other, lid_off)
    _ = report(bo, bos, "abandon")
    expect ann.get("{path}/history").int_at("steps.size") == 3

    expect ann.delete(path).status() == 204 and ann.get("{path}/history").status() == 404
    expect stored_rows("steps").size == 3 and stored_rows("origins").size == 2
    expect leave(ann).status() == 204
    wait(minute)
    for name in ["jobs", "steps", "origins"] { expect stored_rows(name).size == 1 }
    expect bo.get("{bos}/history").int_at("steps.size") == 1
  })
}
