import ../../share/samples { ahead, leaps, slides }

expect sentences([]) == []

expect sentences(slides(1, 1) + leaps(0, 1))
  == ["Slides diagonally.", "Steps one square along a rank or file."]

expect sentences(leaps(2, 1) + leaps(2, 2))
  == ["Leaps 2 by 1 in any direction.", "Leaps 2 squares diagonally."]

expect sentences(ahead(0, :moving)) == ["Steps one square forward, without capturing."]
expect sentences(ahead(1, :capturing)) == ["Steps one square diagonally forward, only to capture."]

test "a lopsided piece has each direction spelled out" {
  wide = Step { right: -3, forward: 1, gait: :slide, purpose: :either }
  expect sentences([wide, Step { ..wide, right: 1, forward: -3 }])
    == ["Slides in leaps of 3 by 1 left and forward or back and right."]
}

test "a step that's listed again changes nothing" (steps: List<Step>) {
  expect sentences(steps + steps + steps + steps) == sentences(steps)
}
