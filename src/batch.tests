import ./parts { design_of }

const sample = Batch {
  wall: wall_of(2, 'b', "P.M"),
  pattern: pattern_of("PPM"),
  size: 6,
  supply: Supply { slides: 2, flaps: 1 },
}

expect List.filled_by(6, at => sample.address(at + 1)) == pattern_of("PPMPPM")
expect sample.wall.sack_under(2) == :madrid
expect sample.allows(design_of(`a1/ c2\ b1<`))

test "there's no sack in a gap, or beside the wall" {
  expect sample.wall.sack_under(each(-1, 1, 3)) is none
}

test "a design has to fit the wall and the supply" {
  expect not sample.allows(design_of(each("d1/", "a3/", "a0/", "a1U", "a1< b1>", "a1/ b1/ c1/")))
}
