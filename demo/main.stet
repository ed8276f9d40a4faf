// A tour of the package: it costs some loops, solves some recurrences and chooses between plans.

import growth { Fraction, Positive, Recurrence, at_most, log, parse, size }

fn main() {
  show_loops()
  show_recurrences()
  show_plans()
  show_graphs()
}

fn show_loops() {
  Console.print("Loops")
  show("Insertion sort", "{size("i").sum_over("i", :size("n"))}")
  show("Listing all divisors", "{parse("n / i").sum_over("i", :size("n"))}")
  show("Sieve of Eratosthenes", "{parse("n / (i log i)").sum_over("i", :size("n"))}")
  show("Building a heap", "{parse("h n / 2^h").sum_over("h", :log(Fraction(2), "n"))}")
  show("Growing an array by doubling", "{size("i").sum_over_doubling("i", :size("n"))}")
}

fn show_recurrences() {
  Console.print("\nRecurrences")
  show_halving("Binary search", 1, "1")
  show_halving("Merge sort, with keys of k bytes", 2, "k n")
  show_halving("Karatsuba multiplication", 3, "n")
  show_halving("Strassen multiplication", 7, "n^2")
}

fn show_halving(title: Str, parts: Positive, work: Str) {
  recurrence = Recurrence { size: "n", parts, part_size: Fraction(1, 2), work: parse(work) }
  show(title, "{recurrence.solve()}")
}

fn show_plans() {
  (m, n) = (size("m"), size("n"))
  sorting = n.times(log("n"))
  hash = m.plus(n)
  merge = sorting.substitute("n", :size("m")).plus(sorting).plus(hash)
  index = m.times(log("n"))
  given = at_most("m", "n")

  Console.print("\nJoining m rows with n rows")
  show("Hash join", "{hash}")
  show("Index join", "{index}")
  show("Merge join", "{merge}")
  show("Merge join, if m <= n", "{merge.simplified(given)}")
  show("Hash against merge", hash.compare(merge).name)
  show("Hash against index", hash.compare(index).name)
  show("Hash against index, if n <= m", hash.compare(index, at_most("n", "m")).name)
}

fn show_graphs() {
  given = at_most("V", "E").and_within(size("E"), parse("V^2"))
  (kruskal, prim) = (parse("E log E"), parse("E log V"))
  (johnson, floyd_warshall) = (parse("V^2 log V + V E"), parse("V^3"))

  Console.print("\nGraphs, where V <= E and E is within V^2")
  show("Kruskal against Prim", kruskal.compare(prim, given).name)
  show("Johnson against Floyd-Warshall", johnson.compare(floyd_warshall, given).name)
}

fn show(title: Str, answer: Str) { Console.print("  {title.pad_end(34)}{answer}") }
