test "two cars with one name are told apart, in either order" {
  var pair = Comparison {}
  pair.first.plugs_in = true
  expect car_name(pair, :first) == "Plug-in hybrid (orange)"
  expect car_name(pair.swapped(), :second) == "Plug-in hybrid (orange)"
  expect label(pair, :car(:second, :price)) == "Plug-in hybrid (teal): Price"
}
