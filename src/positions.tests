expect of_vehicle([:single, :dual], 1).map(position => position.name())
  == ["1L", "1R", "2LO", "2LI", "2RI", "2RO", "S1"]

test "each name on the largest vehicles reads back, and only axle 1's are on the first axle" {
  for position in of_vehicle(List.filled(50, each(Axle.all)), 50) {
    name = position.name()
    expect named(name) == position
    expect position.slot.is_right == name.has('R') and position.slot.is_outer == name.has('O')
    expect is_on_first_axle(name) == (position.number == 1 and not position.is_spare())
  }
}
