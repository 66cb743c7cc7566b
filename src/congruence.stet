// Combines remainders, as the Chinese remainder theorem allows.
import ./primes { Prime, is_prime }

// The numbers that leave `remainder` when they're divided by `modulus`.
pub data Congruence { remainder: Int, modulus: Int } where 0 <= remainder < modulus

pub spec fn holds(congruence: Congruence, number: Int) -> Bool {
  number % congruence.modulus == congruence.remainder
}

// Adds the fact that the number leaves `remainder` by a prime that isn't yet part of the modulus.
pub fn Congruence.combined(self, remainder: Int, prime: Prime) -> Congruence {
  require 0 <= remainder < prime and @modulus % prime != 0
  claim result.modulus == @modulus * prime
  claim every number: Size {
    if holds(self, number) and number % prime == remainder { holds(result, number) }
  }

  for steps in 0..prime {
    found = @remainder + steps * @modulus
    if found % prime == remainder {
      prove every number: Size {
        if holds(self, number) and number % prime == remainder {
          number % (@modulus * prime) == found
        }
      } by {
        solution_is_unique(number, @modulus, prime, steps)
      }

      return Congruence { remainder: found, modulus: @modulus * prime }
    }
  }

  panic("the steps reach every remainder, since the prime doesn't divide the modulus")
}

proof fn solution_is_unique(number: Int, modulus: Int, prime: Int, steps: Int) {
  require number >= 0, modulus > 0, is_prime(prime), modulus % prime != 0, 0 <= steps < prime
  claim if (number % modulus + steps * modulus) % prime == number % prime {
    number % (modulus * prime) == number % modulus + steps * modulus
  }

  spec found = number % modulus + steps * modulus
  spec gap = number / modulus - steps
  if found % prime == number % prime {
    // The two differ by gap times the modulus, and by a multiple of the prime, so it divides gap.
    prove gap * modulus == (number / prime - found / prime) * prime
    prime_divides_a_factor(prime, gap, modulus, number / prime - found / prime)
  }
}

// Euclid's lemma: a prime that divides a times b, but not b, divides a.
proof fn prime_divides_a_factor(prime: Int, a: Int, b: Int, quotient: Int) {
  require is_prime(prime), b > 0, b % prime != 0, a * b == quotient * prime
  claim a % prime == 0
  decreases b

  if b > prime {
    prime_divides_a_factor(prime, a, b % prime, quotient - a * (b / prime))
  } else if b > 1 {
    prove prime % b != 0  // This is where it matters that it's prime.
    prime_divides_a_factor(prime, a, prime % b, a - quotient * (prime / b))
  }
}
