// Costs and assumptions that a test can draw as its parameters.

import growth { Assumptions, Cost, parse }

pub type Letter = k | m | n

pub table Shape | pattern: Str {
  linear        | "#"
  square        | "#^2"
  root          | "sqrt(#)"
  karatsuba     | "#^lg(3)"
  log           | "log #"
  log_log       | "log log #"
  doubling      | "2^#"
  tripling      | "3^#"
  inverse       | "1 / #"
  inverse_log   | "1 / log #"
}

pub data Factor { shape: Shape, letter: Letter }
pub type Recipe = [[Factor?; 3]; 2]

pub fn build(recipe: Recipe) -> Cost {
  terms = recipe.map(factors => {
    factors
      .map(factor => factor.map(f => f.shape.pattern.replace("#", f.letter.name)) else "1")
      .join(" * ")
  })

  parse(terms.join(" + "))
}

pub type Statement = order(Letter, Letter) | bound(Recipe, Recipe)

pub fn assume_drawn(statements: [Statement]) -> Assumptions {
  var given = Assumptions()
  for statement in statements {
    given = match statement {
      :order(smaller, larger) => given.and_at_most(smaller.name, larger.name)
      :bound(small, large) => given.and_within(build(small), build(large))
    }
  }

  given
}
