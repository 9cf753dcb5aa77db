import ./samples { step }
import ./triangles { Row }

fn triangle_of(rows: [List<Int>]) -> Triangle {
  Triangle {
    rows: List.filled_by(rows.size, index => {
      Row { loss_year: 2000 + index, paid: rows[index].map(paid => Money(paid)) }
    }),
  }
}

// The Reinsurance Association of America's triangle, and its reserves as Mack (1994) gives them.
test "the RAA triangle gives its published reserves" {
  triangle = triangle_of([
    [5012, 8269, 10907, 11805, 13539, 16181, 18009, 18608, 18662, 18834],
    [106, 4285, 5396, 10666, 13782, 15599, 15496, 16169, 16704],
    [3410, 8992, 13873, 16141, 18735, 22214, 22863, 23466],
    [5655, 11555, 15766, 21266, 23425, 26083, 27067],
    [1092, 9565, 15836, 22169, 25955, 26180],
    [1513, 6445, 11702, 12935, 15852],
    [557, 4020, 10946, 12314],
    [1351, 6947, 13112],
    [3133, 5395],
    [2063],
  ])

  steps = steps_of(triangle)
  reserves = triangle.rows.map(row => {
    cost = grow(row.latest(), steps[row.paid.size - 1..]) else panic("every step is measurable")
    (cost - row.latest()).to_int(:half_even)
  })

  expect reserves == [0, 154, 617, 1636, 2747, 3649, 5435, 10907, 10650, 16339]
}

test "a stray old claim doesn't leave a gap in the steps" {
  triangle = triangle_of([[0, 0, 0, 9, 9], [0, 0, 0, 0], [0, 0, 0], [10, 20], [5]])
  expect steps_of(triangle) == [step(10, 20)]
}

test "early steps that can't be measured are kept, so young years aren't taken as finished" {
  expect steps_of(triangle_of([[0, 10, 15], [0, 20], [1]])) == [step(0, 30), step(10, 15)]
  expect steps_of(triangle_of([[10]])) == [step(0, 0)]
}

test "nothing is grown by a step that can't be measured" {
  expect grow(5, [step(1, 2), each(step(0, 1), step(1, 0), step(-1, -2), step(1, -2))]) is none
}

test "growth is rounded once, with ties to the even cent" {
  expect grow(0.01, [step(3, 1), step(1, 3)]) == 0.01
  expect grow(0.05, [step(2, 1)]) == 0.02 and grow(0.07, [step(2, 1)]) == 0.04
}

test "an answer that's too large isn't wrapped or cut" {
  expect grow(1_000_000_000, [step(0.01, 1_000_000_000)]) is none
  expect grow(1_000_000_000, [step(0.01, 1_000_000_000), step(1_000_000_000, 0.01)])
    == 1_000_000_000
}
