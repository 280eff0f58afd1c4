// Lot 1 lies under lot 2, which lies under lot 3, at stations 2 to 4 of a pile of five.
fn layered_yard() -> Yard {
  var yard = Yard.new()
  yard.add_pile("north", 5)
  lay(edit yard, 1, 2, 4, 300)
  lay(edit yard, 2, 2, 4, 150)
  lay(edit yard, 3, 2, 4, 150)
  yard
}

fn lay(edit yard: Yard, lot: Int, first: Station, last: Station, tonnes: Amount) {
  grade = Grade { fe: 60, sio2: 4, al2o3: 2, p: 0.1 }
  yard.deposit(Deposit { lot: LotId(lot), pile: "north", first, last, tonnes, grade })
}

// Returns the tonnes of each lot that the cut took, or the code that it was refused with.
fn dug(edit yard: Yard, method: Method, station: Station, tonnes: Amount) -> Text {
  cells = yard.dig(Cut { method, pile: "north", station, tonnes }) catch refused {
    return refused.code.name
  }

  cells.map(cell => "{cell.lot}:{cell.tonnes}").join(" ")
}

test "a top cut finishes each layer before it starts the next" {
  var yard = layered_yard()
  expect dug(edit yard, :top, 3, 20) == "3:20.000"
  expect dug(edit yard, :top, 3, 80) == "2:50.000 3:30.000"
  expect dug(edit yard, :top, 3, 100.001) == "short"
  expect dug(edit yard, :top, 3, 100) == "1:100.000"
  expect dug(edit yard, :top, 3, 0.001) == "short"
  expect dug(edit yard, :top, 6, 1) == "missing"
}

test "a face cut takes the same fraction of each layer, to the kilogram" {
  var yard = layered_yard()
  expect dug(edit yard, :face, 2, 40) == "1:20.000 2:10.000 3:10.000"
  expect dug(edit yard, :face, 2, 0.002) == "1:0.001 3:0.001"
  expect dug(edit yard, :face, 2, 159.998) == "1:79.999 2:40.000 3:39.999"
}

test "a face cut reaches a station only once one side of it is clear" {
  var yard = layered_yard()
  end: Station = each(2, 4)
  expect dug(edit yard, :face, 3, 4) == "buried"
  _ = dug(edit yard, each(Method.all), end, 199.999)
  expect dug(edit yard, :face, 3, 4) == "buried"
  _ = dug(edit yard, :face, end, 0.001)
  expect dug(edit yard, :face, 3, 4) == "1:2.000 2:1.000 3:1.000"
}

test "a new deposit buries a face, even with a gap between them" {
  var yard = layered_yard()
  _ = dug(edit yard, :face, 2, 200)
  lay(edit yard, 4, 1, 1, 10)
  expect dug(edit yard, :face, 3, 4) == "buried"
  expect dug(edit yard, :face, 1, 4) == "4:4.000"
}
