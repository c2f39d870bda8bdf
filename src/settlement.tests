import ./samples { active }

fn month_of(terms: Terms) -> List<Terms> { List.filled(31, terms) }

fn bill(days: [Terms]) -> List<Stretch> { proration.cut(days.map(terms => some(terms))) }

fn outline(stretches: [Stretch]) -> List<(Int, Int, Int)> {
  stretches.map(stretch => (Int(stretch.from), Int(stretch.to), Int(stretch.cents)))
}

test "a month that went as billed needs no settling" {
  days = month_of(active(1, "Basic", 1000))
  expect settle(bill(days), days) == Settlement { credits: [], corrections: [] }
}

test "two upgrades in a month give one credit and two corrections" {
  (basic, pro, top) = (active(1, "Basic", 3100), active(2, "Pro", 6200), active(3, "Top", 9300))
  used = List.filled(10, basic) + List.filled(10, pro) + List.filled(11, top)
  settled = settle(bill(month_of(basic)), used)
  expect outline(settled.credits) == [(10, 31, 2100)]
  expect outline(settled.corrections) == [(10, 20, 2000), (20, 31, 3300)]
}

test "scattered pauses never win back more than was billed" {
  tiny = active(1, "Tiny", 20)
  used = List.filled_by(31, day => if day == 15 { copy tiny } else { Terms.paused })
  expect outline(settle(bill(month_of(tiny)), used).credits) == [(0, 15, 9), (16, 31, 10)]
}
