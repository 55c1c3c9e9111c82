import ./plan { Plan }
import ./samples { after, lid_off, pump_off, pump_on, rear_off, washer }

// Each line is a part number, and how many were used of those needed.
fn listed(script: Str) -> Text {
  repair = after(washer(), script)
  lines = list(washer(), repair, Plan(washer(), repair).end)
  lines.map(line => "{line.part_number} {line.used}/{line.needed}").join(", ")
}

test "what the plan will use is listed before the first screw comes out" {
  expect listed("add_target pump") == "PUMP-7 0/1, GSK-7 0/1, CLAMP-32 0/1"
}

test "lost screws of one part number share a line" {
  expect listed("{lid_off}, {rear_off}, lose lid screws 1, lose rear-panel screws 2")
    == "T20-12 0/3"
}

test "a part that comes off again needs another seal and another clamp" {
  expect listed("{lid_off}, {rear_off}, {pump_off}, {pump_on}, add_target pump")
    == "PUMP-7 0/1, GSK-7 1/2, CLAMP-32 1/2"
}

test "an abandoned repair still lists what it owes" {
  expect listed("{lid_off}, {rear_off}, {pump_off}, abandon") == "GSK-7 0/1, CLAMP-32 0/1"
}
