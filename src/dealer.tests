import ./spiral { Compass }

test "a seed repeats its case, and another seed gives another" {
  expect deal(:normal, 1).solution() == deal(:normal, 1).solution()
  expect deal(:normal, 1).solution() != deal(:normal, 2).solution()
}

fn marks_on(cells: [Int]) -> Marks {
  var marks = [false; window.cell_count]
  for cell in cells { marks[cell] = true }
  marks
}

test "a window is worth showing with three or four primes, unless it's the same upside down" {
  count = each(0..=6)
  expect is_worth_showing(marks_on([0, 2, 4, 6, 8, 10][..count])) == (count == 3 or count == 4)
  expect not is_worth_showing(marks_on([0, 12, 24]))
    and not is_worth_showing(marks_on([0, 2, 22, 24]))
}

test "deals three or four primes, and both of those turn up" {
  var counts = Set<Int>()

  // Few windows with four primes have enough look-alikes. The first is case 24.
  for seed in 0..30 {
    counts.add(deal(:easy, u64(seed)).notebook.marks.count(is_prime => is_prime))
  }

  expect counts == Set.of([3, 4])
}

test "deals every facing, except on easy" {
  set_time_limit(120s)
  var facings = Set<Compass>()
  for seed in 0..12 {
    expect deal(:easy, u64(seed)).solution().facing == :north
    facings.add(deal(:normal, u64(seed)).solution().facing)
  }

  expect facings.size == 4
}

expect Level.all.map(level => (Int(level.last), level.crowd))
  == [(10_000, 8), (100_000, 100), (1_000_000, 500)]

test "no number is a suspect twice, and hints beat buying a prime" {
  set_time_limit(120s)
  dealt = deal(each(Level.easy, Level.normal), u64(each(0..25)))
  suspects = dealt.notebook.suspects
  expect Set.of(suspects.map(suspect => suspect.number)).size == suspects.size
  expect game.names_price < par(dealt) < 12
}

// A saved tour's purse is worked out from its pars, so a change of price mustn't move them.
test "the first cases of each level keep their pars" {
  set_time_limit(120s)
  (level, pars) = each<(Level, List<Int>)>(
    (:easy, [5, 5, 6, 6, 6, 5, 5, 6, 5, 6, 6, 5]),
    (:normal, [6, 8, 6, 6, 7, 6, 6, 7]),
    (:hard, [7, 7, 8]),
  )
  for seed, expected in pars { expect par(deal(level, u64(seed))) == expected }
}
