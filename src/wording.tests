import ./plan { Plan }
import ./samples { after, lid_off, rear_off, washer }

test "each kind of planned step has its words" {
  repair = after(washer(), "add_target pump, {lid_off}, {rear_off}, seize pump bolts 1")
  lines = Plan(washer(), repair).steps.map(it => instruction(washer(), it.step, it.place))
  expect (lines[..10] + lines.last_items(2)).join("\n") == """
    Move the bolts (2 x M5-16) from pump to tray 1, compartment 3.
    Drill the seized bolts (1 x M5-16) out of pump.
    Move the hose-clamp (1 x CLAMP-32) from pump to the bin.
    Take off pump. Drain the sump first.
    Exchange pump for a new PUMP-7.
    Fit a new pump-gasket (GSK-7).
    Put pump back on.
    Fasten pump with the bolts (2 x M5-16) from tray 1, compartment 3.
    Fasten pump with the new bolts (1 x M5-16).
    Fasten pump with the new hose-clamp (1 x CLAMP-32).
    Run the drain test. A full tub has to empty within a minute.
    Finish the repair.
    """
}
