// The proofs take the supplies as given, so this is a second copy. To change one, change both.

fn data_sheet(supply: Supply) -> Text {
  plugs = supply.spots(Rect(0, 0, 194, 60)).map(spot => spot.socket.name)
  "{supply.title}: {supply.watts} W, {plugs.join(" ")}"
}

test "every supply has the watts and the plugs that its data sheet says" {
  expect Supply.all.map(data_sheet) == [
    "Spark 450: 450 W, main eps eight1 power1 power2",
    "Dynamo 650: 650 W, main eps eight1 eight2 eight3 power1 power2 power3",
    "Turbine 850: 850 W, main eps eight1 eight2 eight3 sixteen power1 power2 power3 power4",
    "Thunder 1200: 1200 W, main eps eight1 eight2 eight3 eight4 sixteen"
      + " power1 power2 power3 power4 power5 power6",
  ]
}
