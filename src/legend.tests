fn fault(bit: Bit, consequences: u64 = 0) -> Declaration {
  Declaration { bit, name: "fault{bit}", priority: 1, consequences }
}

fn status(bit: Bit, consequences: u64 = 0) -> Declaration {
  Declaration { bit, name: "status{bit}", priority: none, consequences }
}

test "a legend knows its faults and their names" {
  legend = Legend([status(0), fault(63)])
  expect legend.declared == only(0) | only(63) and legend.faults == only(63)
  expect legend.name(63) == "fault63" and legend.name(5) == "bit 5"
}

test "causes are followed through a chain, in either direction" {
  legend = Legend([fault(0, only(2)), fault(1), fault(2, only(1)), fault(3)])
  expect legend.causes[..4] == [0, 0b101, 0b001, 0]

  up = Legend(List.filled_by(64, bit => fault(bit, if bit < 63 { only(bit + 1) } else { 0 })))
  expect up.causes[63] == ~only(63)
  down = Legend(List.filled_by(64, bit => fault(bit, only(bit) >> 1)))
  expect down.causes[0] == ~only(0)
}

test "a fault can't be its own consequence" {
  expect Legend([fault(4, only(4))]) fails :own_consequence(4)
  expect Legend([fault(0, 0b010), fault(1, 0b100), fault(2, 0b001)]) fails :own_consequence(0)
}

test "masks are only between faults" {
  expect Legend([status(0, 0b10), fault(1)]) fails :status_has_consequences(0)
  expect Legend([status(0), fault(1, 0b01)]) fails :consequence_is_no_fault(1, 0)
  expect Legend([fault(1, only(9))]) fails :consequence_is_no_fault(1, 9)
}

test "a legend needs a fault" {
  expect Legend([]) fails NoFault {}
  expect Legend([status(0), status(63)]) fails NoFault {}
}

test "only a declared fault is found by its name" {
  legend = Legend([
    Declaration { bit: 0, name: "yawing", priority: none },
    Declaration { bit: 63, name: "grid", priority: 1 },
  ])
  expect legend.find_fault("grid") == 63
  expect legend.find_fault(each("yawing", legend.name(5), "")) is none
}
