// Times calls with and without bounds that nothing connects with their costs. It's a script because
// time is simulated in a test.

import growth { Assumptions, parse, size }

const length = 1_000

fn main() {
  var chain = Assumptions()
  for at in 0..length { chain = chain.and_at_most("x{at}", "x{at + 1}") }
  with_bound = chain.and_within(size("y"), size("z"))

  sum = parse(List.filled_by(length, at => "a{at} x{at}").join(" + "))
  expect_as_fast("simplifying", chain, with_bound, given => sum.simplified(given) == sum)

  (term, rivals) = (size("x0"), parse("b + c"))
  expect_as_fast("comparing", chain, with_bound, given => {
    List.filled_by(5_000, _ => term.compare(rivals, given)).all(rank => rank is :incomparable)
  })
}

// A busy machine can slow any one run, so this goes by the middle of three ratios.
fn expect_as_fast(job: Str, plain: Assumptions, more: Assumptions, call: fn(Assumptions) -> Bool) {
  var ratios = List<F64>()
  for _ in 0..3 { ratios.push(seconds(more, call) / seconds(plain, call)) }
  ratios.sort()
  Console.print("{job} took {ratios[1].to_fixed(2)} times as long with an unrelated bound")
  if ratios[1] > 2.0 { panic("an unrelated bound slowed {job} down") }
}

// The call returns whether its answer was right.
fn seconds(given: Assumptions, call: fn(Assumptions) -> Bool) -> F64 {
  start = Clock.monotonic()
  if not call(given) { panic("the answer is wrong") }
  (Clock.monotonic() - start).float_seconds()
}
