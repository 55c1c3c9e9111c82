import ./samples { after, lid_off, lid_on, pump_off, pump_on, rear_off, rear_on, washer }
import ./tray { Place }

fn pump_out() -> Text { "add_target pump, {lid_off}, {rear_off}, {pump_off}" }

fn rebuilt() -> Text { "{pump_out()}, replace pump, {pump_on}, {rear_on}, {lid_on}" }

fn run(script: Str) -> Repair { after(washer(), script) }

test "a repair finishes once the seal's test and the new part's test have passed" {
  expect run("{rebuilt()}, finish") fails :needs_test("leak")
  expect run("{rebuilt()}, pass_test leak, fail_test drain, finish") fails :needs_test("drain")
  expect run("{rebuilt()}, pass_test leak, pass_test drain, finish").status == :finished
}

test "a target, or one screw that's out, keeps a repair from finishing" {
  expect run("add_target pump, finish") fails :not_replaced("pump")
  expect run("unfasten lid screws 1, finish") fails :not_together
  expect run("unfasten lid screws 1, lose lid screws 1, finish") fails :not_together
}

test "a target goes back only if it's replaced or dropped, and either way with a new seal" {
  expect run("{pump_out()}, refit pump") fails :not_replaced("pump")
  expect run("{pump_out()}, replace pump, refit pump") fails :needs_seal("pump-gasket")
  expect run("{pump_out()}, drop_target pump, refit pump") fails :needs_seal("pump-gasket")
  expect run("{pump_out()}, drop_target pump, {pump_on}").checklist.tests.keys() == ["leak"]
}

test "a shared seal can be spoiled until the last part that has it is back" {
  var guide = washer()
  guide.parts["lid"].seals = ["pump-gasket"]
  pump_back = "{lid_off}, {rear_off}, {pump_off}, {pump_on}, {rear_on}"
  spoiled = "{pump_back}, spoil_seal pump-gasket"
  expect after(guide, "{spoiled}, refit lid") fails :needs_seal("pump-gasket")
  expect after(guide, "{spoiled}, finish") fails :needs_seal("pump-gasket")
  expect after(guide, "{spoiled}, spoil_seal pump-gasket") fails :no_new_seal("pump-gasket")
  expect after(guide, "{pump_back}, refit lid, spoil_seal pump-gasket") fails :no_new_seal(
    "pump-gasket"
  )
}

test "only a target that's off can be replaced" {
  expect run("add_target lid, replace lid") fails :part_is_on("lid")
  expect run("{lid_off}, replace lid") fails :not_a_target("lid")
  expect run("add_target drum") fails :unknown_part("drum")
}

test "tests wait for reassembly, and are due again if the appliance is opened" {
  expect run("{pump_out()}, pass_test leak") fails :not_together
  expect run("{rebuilt()}, pass_test leak, {lid_off}, {lid_on}").checklist.tests["leak"] == :due
}

test "reusable fasteners keep a compartment until the last one leaves it" {
  trays = run(pump_out()).trays
  expect trays.place(("pump", "bolts")) == Place { tray: 1, compartment: 3 }
  expect trays.place(("pump", "hose-clamp")) is none
  expect run("{lid_off}, lose lid screws 1").trays.slots.size == 1
  expect run("{lid_off}, lose lid screws 2").trays.slots.is_empty()
  expect run(rebuilt()).trays.slots.is_empty()
}

test "marks are kept in the order in which they were set, whatever happens to their parts" {
  both = "leave_on pump, leave_on lid"
  expect run("{both}, leave_on pump, {rebuilt()}").left_on == ["pump", "lid"]
  expect run("{both}, allow_off pump, leave_on pump").left_on == ["lid", "pump"]
  expect run("{both}, leave_on door, allow_off pump, finish").left_on == ["lid", "door"]
  expect run("allow_off drum") fails :not_left_on("drum")
}

test "a closed repair takes no more steps" {
  expect run("finish, add_target pump") fails :closed
  expect run("{lid_off}, abandon, {lid_on}") fails :closed
}

test "nothing goes back over a second bad part, though it's untouched or several parts deep" {
  expect run("{lid_off}, {rear_off}, add_target heater, refit rear-panel") fails :would_cover(
    "rear-panel",
    "heater",
  )
  expect run("{lid_off}, add_target heater, refit lid") fails :would_cover("lid", "heater")
}

test "a part can go back if it's not in front of a target, or the target has another clear way" {
  door_off = "unfasten door hinge-bolts 2, remove door"
  front_off = "unfasten front-panel screws 4, remove front-panel"
  expect not run("add_target heater, {door_off}, refit door").appliance.is_off("door")

  both_open = "add_target pump, {lid_off}, {rear_off}, {door_off}, {front_off}"
  expect not run("{both_open}, {rear_on}").appliance.is_off("rear-panel")
}
