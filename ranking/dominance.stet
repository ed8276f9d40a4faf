// Decides whether one term grows at least as fast as another, given the order of some sizes.
//
// In the ratio of the terms, growth can be moved from a size to one that it never exceeds, which
// only makes the ratio larger: if m <= n, then `m^2 / n^3` is at most `n^2 / n^3`. So the ratio is
// bounded if all of its growth can be moved onto sizes that shrink by as much, which is a problem
// of maximum flow. If some is stuck, the sizes that it can reach make the ratio grow, when they
// grow together.

import ../terms/rate { Rate }
import ../terms/term { Term }
import ./assumptions { Assumptions }

// Returns whether `small` is O(`large`), going by the order of the sizes and not by any bounds.
pub fn is_within(small: Term, large: Term, given: Assumptions) -> Bool {
  claim if small.is_within(large) { result }
  claim if given.is_empty() { result == small.is_within(large) }

  // The assumptions only bound a term if there are moves that show it.
  claim if result and not small.is_within(large) {
    any moves: List<Move> { shows_bound(moves, small, large, given) }
  }

  small.is_within(large)
    or (given.has_order() and cancelling_moves(small, large, given) is not none)
}

// Multiplies a term by `amount(to) / amount(from)`.
type Move { from: Text, to: Text, amount: Rate }

// Returns whether each move can only make `small` larger, and `large` bounds it after all of them.
fn shows_bound(moves: [Move], small: Term, large: Term, given: Assumptions) -> Bool {
  var rates = copy small.rates
  for move in moves {
    if not given.is_at_most(move.from, move.to) or move.amount.sign() < 0 { return false }
    rates.push((move.from, move.amount.inverse()))
    rates.push((move.to, move.amount))
  }

  Term(rates).is_within(large)
}

// Returns none if some growth is stuck.
fn cancelling_moves(small: Term, large: Term, given: Assumptions) -> List<Move>? {
  claim if result is some(moves) { shows_bound(moves, small, large, given) }

  ratio = small.over(large)
  count = ratio.rates.size
  var flow = Flow {
    excess: ratio.rates.map(entry => entry.1),
    is_at_most: ratio.rates.map(a => ratio.rates.map(b => given.is_at_most(a.0, b.0))),
    moved: List.filled(count, List.filled(count, Rate.constant())),
  }

  for start in 0..count {
    while flow.excess[start].sign() > 0 {
      route = try flow.shortest_route(start)
      flow.move_along(route)
    }
  }

  var moves = List<Move>()
  for a, amounts in flow.moved {
    for b, amount in amounts {
      if amount.is_constant() { continue }
      moves.push(Move { from: ratio.rates[a].0, to: ratio.rates[b].0, amount })
    }
  }

  if not shows_bound(moves, small, large, given) { panic("the moves don't bound the term") }
  moves
}

// Sizes are numbered by their place in the ratio. `moved[a][b]` has gone from a up to b.
type Flow { excess: List<Rate>, is_at_most: List<List<Bool>>, moved: List<List<Rate>> }

// Finds a route to a size that shrinks. Each step goes to a larger size, or undoes an earlier move.
// Taking the shortest limits the number of moves, however small the amounts are (Edmonds-Karp).
fn Flow.shortest_route(self, start: Int) -> List<Int>? {
  var routes = Deque<List<Int>>(), is_seen = List.filled(@excess.size, false)
  routes.push_back([start])
  is_seen[start] = true

  while routes.pop_front() is some(route) {
    end = route[route.size - 1]
    if @excess[end].sign() < 0 { return route }

    for next in 0..@excess.size {
      if not is_seen[next] and (@is_at_most[end][next] or not @moved[next][end].is_constant()) {
        is_seen[next] = true
        routes.push_back(route + [next])
      }
    }
  }

  none
}

// Moves as much as the route can carry.
fn Flow.move_along(edit self, route: [Int]) {
  (start, end) = (route[0], route[route.size - 1])
  steps = List.filled_by(route.size - 1, at => (route[at], route[at + 1]))

  var amount = slower(@excess[start], @excess[end].inverse())
  for (a, b) in steps {
    if not @is_at_most[a][b] { amount = slower(amount, @moved[b][a]) }
  }

  @excess[start] = @excess[start].over(amount)
  @excess[end] = @excess[end].times(amount)
  for (a, b) in steps {
    if @is_at_most[a][b] {
      @moved[a][b] = @moved[a][b].times(amount)
    } else {
      @moved[b][a] = @moved[b][a].over(amount)
    }
  }
}

fn slower(a: Rate, b: Rate) -> Rate {
  if a.compare(b) <= 0 { a } else { b }
}
