import ./samples { step }

test "nothing is grown by a step that can't be measured" {
  expect grow(5, [step(1, 2), each(step(0, 1), step(1, 0), step(-1, -2), step(1, -2))]) is none
}

test "growth is rounded once, with ties to the even cent" {
  expect grow(0.01, [step(3, 1), step(1, 3)]) == 0.01
  expect grow(0.05, [step(2, 1)]) == 0.02 and grow(0.07, [step(2, 1)]) == 0.04
}

test "an answer that's too large isn't wrapped or cut" {
  expect grow(1_000_000_000, [step(0.01, 1_000_000_000)]) is none
  expect grow(1_000_000_000, [step(0.01, 1_000_000_000), step(1_000_000_000, 0.01)])
    == 1_000_000_000
}
