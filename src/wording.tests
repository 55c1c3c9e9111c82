import ./plan { Plan }
import ./samples { after, lid_off, rear_off, washer }

test "each kind of planned step has its words" {
  repair = after(washer(), "add_target pump, {lid_off}, {rear_off}, seize pump bolts 1")
  lines = texts(washer(), Plan(washer(), repair).steps)
  expect (lines[..10] + lines.last_items(2)).join("\n") == """
    Read this before you loosen pump: Drain the sump first.
    Move the bolts (2 x M5-16) from pump to tray 1, compartment 3.
    Drill the seized bolts (1 x M5-16) out of pump.
    Move the hose-clamp (1 x CLAMP-32) from pump to the bin.
    Take off pump. Drain the sump first.
    Exchange pump for a new PUMP-7.
    Fit a new pump-gasket (GSK-7).
    Put pump back on.
    Fasten pump with the bolts (2 x M5-16) from tray 1, compartment 3.
    Fasten pump with the new bolts (1 x M5-16).
    Fasten pump with the new hose-clamp (1 x CLAMP-32).
    Run the drain test. A full tub has to empty within a minute.
    Finish the repair.
    """
}

test "a part's instructions come before drilling too, and a part that has none gets no heading" {
  repair = after(washer(), "add_target rear-panel, seize lid screws 2")
  expect texts(washer(), Plan(washer(), repair).steps)[..3].join("\n") == """
    Read this before you loosen lid: Unplug the machine. Slide the lid back, then lift it.
    Drill the seized screws (2 x T20-12) out of lid.
    Take off lid. Unplug the machine. Slide the lid back, then lift it.
    Move the screws (4 x T20-12) from rear-panel to tray 1, compartment 1.
    """
}
