import ./samples { after, washer }

test "a technician is told to unplug and to drain before loosening anything that needs it" {
  texts = outlook(washer(), after(washer(), "add_target pump")).steps.map(it => it.text)
  (until_lid, _) = texts.join("\n").cut_text("Move the screws")
  (until_pump, _) = texts.join("\n").cut_text("Move the bolts")
  expect until_lid.contains("Unplug the machine.")
  expect until_pump.contains("Drain the sump first.")
}
