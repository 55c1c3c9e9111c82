test "a full tray spills into another, and an emptied compartment is used first" {
  var trays = Trays(2)
  for part in ["a", "b", "a", "c"] { trays.hold((part, "screws")) }
  expect trays.place(("a", "screws")) == Place { tray: 1, compartment: 1 }
  expect trays.place(("c", "screws")) == Place { tray: 2, compartment: 1 }

  for part in ["c", "a"] { trays.release((part, "screws")) }
  trays.hold(("b", "clips"))
  expect trays.place(("a", "screws")) is none
  expect trays.place(("b", "clips")) == Place { tray: 1, compartment: 1 }
  expect trays.place(("b", "screws")) == Place { tray: 1, compartment: 2 }
}
