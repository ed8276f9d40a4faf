// Compares a cost with work that was really counted.

import growth { Cost, parse }

// Returns `n^power (log n)^logs`.
pub fn work_at(n: F64, power: F64, logs: Int) -> F64 { n.pow(power) * log_of(n).powi(logs) }

fn log_of(n: F64) -> F64 { max(n.log2(), 1.0) }

// Returns a cost's value at n. It has to be one of the powers, which are given as they're written
// and as floats, times some logarithms.
pub fn value_at(cost: Cost, powers: [(Text, F64)], n: F64) -> F64 {
  for (written, power) in powers {
    if cost == parse("n^{written} log log n") { return n.pow(power) * log_of(log_of(n)) }
    for logs in -3..=3 {
      if cost == parse("n^{written} (log n)^{logs}") { return work_at(n, power, logs) }
    }
  }

  panic("{cost} has none of the expected powers")
}
