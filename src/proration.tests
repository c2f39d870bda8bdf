import ./samples { active }

fn outline(stretches: [Stretch]) -> List<(Int, Int, Int)> {
  stretches.map(stretch => (Int(stretch.from), Int(stretch.to), Int(stretch.cents)))
}

test "a month is cut where its terms change" {
  days = List.filled_by(30, day => {
    some(if 10 <= day < 20 { Terms.paused } else { active(1, "Basic", 1000) })
  })

  expect outline(cut(days)) == [(0, 10, 333), (10, 20, 0), (20, 30, 334)]
}

test "the pieces of a month add up to its price" (cents: Cents, size: MonthSize) {
  terms = active(1, "Basic", cents)
  for at in 0..=size {
    expect share(terms, size, 0, at) + share(terms, size, at, size) == cents
  }
}
