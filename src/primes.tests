test "finds the smallest factor of squares, primes and products of near neighbors" {
  expect [2, 4, 9, 49, 91, 97].map(smallest_factor) == [2, 2, 3, 7, 7, 97]
  expect smallest_factor(997 * 997) == 997
  expect smallest_factor(991 * 997) == 991
  expect smallest_factor(999_983) == 999_983
}

test "counts as many primes as the published tables do" {
  primes = Table.below(1_000_000)
  expect not primes.has(0) and not primes.has(1) and primes.has(2)
  expect primes.flags[..1000].count(flag => flag) == 168
  expect primes.flags.count(flag => flag) == 78_498
}

test "a table of any size agrees with division, up to its last number" {
  limit = each(0..=170)
  expect Table.below(limit).flags == List.filled_by(limit, n => n >= 2 and smallest_factor(n) == n)
}
