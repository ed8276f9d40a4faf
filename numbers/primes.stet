// Prime factors, which give each logarithm one spelling.

import ./sparse

pub type Positive = Int where it >= 1

// As witnesses, these make the Miller-Rabin test exact for every Int.
const small_primes = [2, 3, 5, 7, 11, 13, 17, 19, 23, 29, 31, 37]

// Returns the primes of a fraction in rising order, with their powers.
pub fn factors(numerator: Positive, denominator: Positive) -> List<(Int, Int)> {
  claim sparse.has_rising_keys(result)

  above = split(numerator).map(prime => (prime, 1))
  below = split(denominator).map(prime => (prime, -1))
  sparse.collect(above + below, (a, b) => a + b, power => power == 0)
}

fn split(number: Positive) -> List<Int> {
  var primes = List<Int>(), pending = List.filled(1, Int(number))
  while pending.pop() is some(part) {
    if is_prime(part) {
      primes.push(part)
    } else if part > 1 {
      divisor = find_divisor(part)
      pending.extend([divisor, part / divisor])
    }
  }

  primes
}

fn is_prime(number: Int) -> Bool {
  if number <= 37 { return small_primes.has(number) }
  small_primes.all(witness => passes_miller_rabin(number, witness))
}

fn passes_miller_rabin(number: Int, witness: Int) -> Bool {
  var exponent = number - 1
  if power_mod(witness, exponent, number) != 1 { return false }

  // Modulo a prime, the only square roots of 1 are 1 and -1.
  while exponent % 2 == 0 and exponent > 0 {
    exponent /= 2
    root = power_mod(witness, exponent, number)
    if root != 1 { return root == number - 1 }
  }

  true
}

// This is Pollard's rho method. Trial division would take seconds on a base with 18 digits.
fn find_divisor(composite: Int) -> Int {
  if small_primes.first_where(prime => composite % prime == 0) is some(prime) { return prime }

  var offset = 1
  loop {
    var slow = 2, fast = 2, divisor = 1
    while divisor == 1 {
      slow = scramble(slow, offset, composite)
      fast = scramble(scramble(fast, offset, composite), offset, composite)
      divisor = (slow - fast).gcd(composite)
    }

    if divisor != composite { return divisor }
    offset += 1
  }
}

fn scramble(value: Int, offset: Int, modulus: Int) -> Int {
  Int((i128(value) * value + offset) % modulus)
}

fn power_mod(base: Int, exponent: Int, modulus: Int) -> Int {
  var answer: i128 = 1, square = i128(base), rest = exponent
  while rest > 0 {
    if rest % 2 == 1 { answer = answer * square % modulus }
    square = square * square % modulus
    rest /= 2
  }

  Int(answer)
}
