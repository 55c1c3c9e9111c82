// Fitting new seals, and spoiling them.
import server/scenarios { TestClient, kill, start }
import ../samples { lid_off, pump_off, rear_off, steps }
import ./helpers { correct, follow_plan, is_refused, planned_steps, report, with_repair }

fn lists_gaskets(technician: TestClient, path: Str, needed: Int, used: Int) -> Bool {
  listed = technician.get("{path}/plan").json_at("replacements")
  listed.contains(`"GSK-7","needed":` + "{needed}," + `"used":` + "{used}}")
}

test "a new seal that's spoiled is owed again, and both are counted" with scenarios {
  with_repair((ann, path) => {
    _ = report(ann, path, "{lid_off}, {rear_off}, {pump_off}, replace pump")
    expect is_refused(report(ann, path, "spoil_seal pump-gasket"), 409, "no_new_seal")
    expect report(ann, path, "fit_seal pump-gasket").int_at("number") == 9
    for seal in ["door-boot", "drum-seal"] {
      expect is_refused(report(ann, path, "spoil_seal {seal}"), 409, "no_new_seal")
    }

    expect report(ann, path, "spoil_seal pump-gasket").body == `{"number":10,"status":"open"}`
    kill()
    start([])
    expect ann.get(path).json_at("seals_to_replace") == `["pump-gasket"]`
    expect planned_steps(ann, path, "")[..1] == steps("fit_seal pump-gasket")
    expect lists_gaskets(ann, path, needed: 2, used: 1)
    expect is_refused(report(ann, path, "refit pump"), 409, "needs_seal")
    expect correct(ann, path, [9]) == "step_depends 10"

    expect report(ann, path, "fit_seal pump-gasket").int_at("number") == 11
    expect lists_gaskets(ann, path, needed: 2, used: 2)
    expect correct(ann, path, [10]) == "step_depends 11"
    expect report(ann, path, "refit pump").status() == 200
    expect is_refused(report(ann, path, "spoil_seal pump-gasket"), 409, "no_new_seal")
    follow_plan(ann, path)
    expect lists_gaskets(ann, path, needed: 2, used: 2)
  })
}

test "a new seal outlasts its part's exchange, unless a report that it's spoiled stands"
    with scenarios {
  with_repair((ann, path) => {
    _ = report(ann, path, "{lid_off}, {rear_off}, {pump_off}, fit_seal pump-gasket, replace pump")
    expect lists_gaskets(ann, path, needed: 1, used: 1)
    expect report(ann, path, "spoil_seal pump-gasket").status() == 200
    expect lists_gaskets(ann, path, needed: 2, used: 1)
    expect correct(ann, path, [10]) == "returned"
    expect lists_gaskets(ann, path, needed: 1, used: 1)
    expect report(ann, path, "refit pump").status() == 200
  })
}
