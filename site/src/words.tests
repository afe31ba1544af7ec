import ../../share/county

test "no two squares or villages have the same name" {
  squares = county.CountySize.large.area().squares()
  expect Set.of(squares.map(square => square_name(square))).size == 729
  expect Set.of(squares.map(square => village_name(square))).size == 729
}

expect square_name(Square { x: 26, y: 0 }) == "AA1"
expect listed(["Ann"]) == "Ann" and listed(["Ann", "Bo", "Cy"]) == "Ann, Bo and Cy"
