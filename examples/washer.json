{
  "model": "wm-200",
  "parts": {
    "lid": {
      "part_number": "LID-1",
      "minutes": 2,
      "instructions": "Unplug the machine. Slide the lid back, then lift it.",
      "fasteners": {"screws": {"part_number": "T20-12", "count": 2}}
    },
    "rear-panel": {
      "part_number": "PNL-R",
      "minutes": 4,
      "ways": [{"name": "top", "blocked_by": ["lid"]}],
      "fasteners": {"screws": {"part_number": "T20-12", "count": 4}}
    },
    "door": {
      "part_number": "DOOR-1",
      "minutes": 5,
      "fasteners": {"hinge-bolts": {"part_number": "M6-20", "count": 2}}
    },
    "front-panel": {
      "part_number": "PNL-F",
      "minutes": 12,
      "ways": [{"name": "front", "blocked_by": ["lid", "door"]}],
      "fasteners": {"screws": {"part_number": "T20-16", "count": 4}},
      "seals": ["door-boot"]
    },
    "pump": {
      "part_number": "PUMP-7",
      "minutes": 10,
      "instructions": "Drain the sump first.",
      "ways": [
        {"name": "rear", "blocked_by": ["rear-panel"]},
        {"name": "front", "blocked_by": ["front-panel"]}
      ],
      "fasteners": {
        "bolts": {"part_number": "M5-16", "count": 3},
        "hose-clamp": {"part_number": "CLAMP-32", "count": 1, "single_use": true}
      },
      "seals": ["pump-gasket"],
      "tests": ["drain"]
    },
    "heater": {
      "part_number": "HEAT-2",
      "minutes": 8,
      "ways": [{"name": "rear", "blocked_by": ["rear-panel"]}],
      "fasteners": {"nut": {"part_number": "M6-NUT", "count": 1}},
      "seals": ["heater-gasket"],
      "tests": ["insulation"]
    }
  },
  "seals": {
    "door-boot": {"part_number": "BOOT-4", "test": "door-leak"},
    "pump-gasket": {"part_number": "GSK-7", "test": "leak"},
    "heater-gasket": {"part_number": "GSK-2", "test": "leak"}
  },
  "tests": {
    "leak": "Fill the tub, wait five minutes and look underneath.",
    "door-leak": "Run a rinse and look for drips below the door.",
    "drain": "A full tub has to empty within a minute.",
    "insulation": "Measure at least 2 megohms from the heater to earth."
  }
}
