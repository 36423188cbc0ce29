test "grip is the soil's share of the load" {
  expect Contact(Soil { surface: :crust }, 300).grip == 2001
  expect Contact(Soil { surface: :crust }, 150).grip == 1000
  expect Contact(Soil { surface: :wood }, 300).grip == 2207
  expect Contact(Soil { surface: :stone }, 300).grip == 2648
  expect Contact(Soil { surface: :silt, softness: 100 }, 300).grip == 588
  expect Contact(Soil { surface: :silt, softness: 100, packing: 1000 }, 300).grip == 1471
}

test "a spinning tyre pushes less than one that's just holding" {
  contact = Contact(Soil { surface: :silt, softness: 100 }, 300)
  wanted = Traction { along: 5000, across: -5000 }
  expect contact.traction(wanted, false) == Traction { along: 588, across: -147 }
  expect contact.traction(wanted, true).along == 441
}
