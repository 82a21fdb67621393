fn changed(rows: [(Beginning, Replacement)], name: Str) -> Text {
  changes = rows.map(((from, to)) => Change { from, to })
  matching_change(changes, name)?.apply(name) else name
}

test "a beginning is replaced, and the capital moves to the new first letter" {
  expect changed([("c", "g")], "Caernarfon") == "Gaernarfon"
  expect changed([("C", "NGH")], "Caernarfon") == "Nghaernarfon"
  expect changed([("ll", "l")], "Llanberis") == "Lanberis"
  expect changed([("g", "")], "Gŵyr") == "Ŵyr"
  expect changed([("c", "g")], "cwm Idwal") == "gwm Idwal"
  expect changed([("c", "g")], "Abersoch") == "Abersoch"
}

test "two letters are matched before one, in either order, even when they stay" {
  expect changed([("t", "d"), ("tr", "tr")], "Trefor") == "Trefor"
  expect changed([("tr", "tr"), ("t", "d")], "Trefor") == "Trefor"
  expect changed([("t", "d"), ("tr", "tr")], "Tywyn") == "Dywyn"
  expect changed([("r", "x"), ("rh", "r")], "Rhuthun") == "Ruthun"
}

test "a Welsh double letter stays if the table has no row for it" {
  expect changed([("c", "g")], "Chwilog") == "Chwilog"
  expect changed([("d", "dd")], "Ddôl") == "Ddôl"
  expect changed([("c", "g"), ("ch", "h")], "Chwilog") == "Hwilog"
}

test "a name is never dropped altogether" { expect changed([("g", "")], "G") == "G" }
