// Primes and smallest factors, by exact integer arithmetic.

pub spec fn is_prime(n: Int) -> Bool {
  n >= 2 and every d in 2..n { n % d != 0 }
}

pub spec fn is_smallest_factor(factor: Int, n: Int) -> Bool {
  2 <= factor <= n and n % factor == 0 and every d in 2..factor { n % d != 0 }
}

// A prime's smallest factor is itself.
pub fn smallest_factor(n: Int) -> Int {
  require n >= 2
  claim is_smallest_factor(result, n)
  claim (result == n) == is_prime(n)

  root = n.isqrt()
  for divisor in 2..root + 1 {
    invariant every d in 2..divisor { n % d != 0 }

    if n % divisor == 0 { return divisor }
  }

  prove every d in root + 1..n { n % d != 0 } by { has_small_partner(n, root, d) }
  n
}

// A factor above the square root is paired with one that isn't.
proof fn has_small_partner(n: Int, root: Int, factor: Int) {
  require 0 <= root < factor < n, n < (root + 1) * (root + 1)
  claim if n % factor == 0 { 2 <= n / factor <= root and n % (n / factor) == 0 }
}

pub type Prime = Int where it >= 2 and smallest_factor(it) == it

// Says which numbers are prime, for searches that would be too slow if they divided each time.
pub type Table { pub readonly flags: List<Bool> }
  claim every n in 0..@flags.size { @flags[n] == is_prime(n) }

// Whether n is still in the sieve once the multiples of every smaller divisor are struck out.
spec fn survives(n: Int, divisor: Int) -> Bool {
  n >= 2 and every d in 2..divisor { d >= n or n % d != 0 }
}

// This is the sieve of Eratosthenes.
pub fn Table.below(limit: Size) -> Table {
  claim result.flags.size == limit

  var flags = List.filled_by(limit, n => n >= 2)
  root = limit.isqrt()
  for divisor in 2..root + 1 {
    // What's left is the primes, and the numbers with no factor below this divisor.
    invariant every n in 0..limit { flags[n] == survives(n, divisor) }

    if not flags[divisor] { continue }
    for times in 2..limit.ceil_div(divisor) {
      invariant every n in 0..limit {
        flags[n] == survives(n, if n < times * divisor { divisor + 1 } else { divisor })
      }

      flags[times * divisor] = false
    }
  }

  prove every n in 0..limit { not flags[n] or is_prime(n) } by {
    if flags[n] {
      prove every d in root + 1..n { n % d != 0 } by { has_small_partner(n, root, d) }
    }
  }

  Table { flags }
}

pub fn Table.has(self, n: Int) -> Bool {
  require 0 <= n < @flags.size
  claim result == is_prime(n)

  @flags[n]
}
