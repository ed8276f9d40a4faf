// A name that's followed at once by an opening parenthesis, as in `n(n-1)/2` and `T(n/2)`.

import growth { parse }

import ./reading { reading, reading_without_place, refusal_at }

fn no_function(name: Str) -> Text {
  "there's no function named {name}, so leave a space for a product"
}

fn two_meanings(name: Str) -> Text {
  "{no_function(name)}, and use parentheses to show where the exponent or argument ends"
}

test "the textbook's products are read without a space" {
  expect reading(each("n(n-1)/2", "3n(n+1)/2", "O(n(n - 1))")) == "O(n^2)"
  expect reading(each("n(n+1)(2n+1)/6", "n(n-1)^2", "n(n(n+1)+1)")) == "O(n^3)"
  expect reading("V(V + E)") == "O(E V + V^2)"
  expect reading("n(log n + 1)") == "O(n log n)"
  expect reading("log(n(n-1))") == "O(log n)"
}

test "a name that isn't a size in its parentheses is refused" {
  (name, rest) = each(
    ("T", "(n/2)"),
    ("exp", "(n)"),
    ("m", "(n-1)"),
    ("n", "(n2 + 1)"),
    ("f", "(f(n))"),
    ("max", "(m, n)"),
    ("n", "(m)(n)"),
    ("n", "(m"),
  )

  expect reading(name + rest) == "1: {no_function(name)}"
}

test "a product is refused where it could be meant two ways" {
  expect reading("2^n(n-1)/2") == "3: {two_meanings("n")}"
  expect reading("log n(n-1)") == "5: {two_meanings("n")}"
  expect reading("sqrt n(n-1)") == "6: {two_meanings("n")}"
}

test "what's refused with a space is refused without one" {
  expect reading("1/n(n+1)") == "4: use parentheses to show where the divisor ends"
  expect reading("n(n - m)") == "5: a cost can't be subtracted"
  expect reading("n(n - 1") == "8: expected `)`"
}

test "`O(` is never a product" {
  expect reading("O(O log O)") == "O(O log O)"
  expect reading("O(O)^2") == "5: expected the end"
  expect reading(each("O(O(O))", "n O(O)^2", "2^O(O)", "n O(n)"))
    == "3: there's no function named O"
}

test "products without a space nest as deep as others" {
  expect reading("n(".repeat(99) + "n" + ")".repeat(99)) == "O(n^100)"
  expect reading("n(".repeat(10_000) + "n") == "1: a formula can't be nested over 100 deep"
}

// `#` stands for the name that comes before the parentheses.
table Piece   | text: Str  | has_size: Bool {
  number      | "3"        | false
  other       | "(k + 1)"  | false
  longer      | "#2"       | false
  joined      | "k#"       | false
  lowered     | "#ᵢ"       | false
  after_digit | "log_2#"   | false
  itself      | "#"        | true
  multiple    | "2.5#"     | true
  nested      | "((k+#))"  | true
  exponent    | "2^#"      | true
  argument    | "log_1.5#" | true
  product     | "#(#-1)"   | true
}

const factor_places = [
  "#", "O(#)", "3#/2", "m #", "m*#", "m+#", "m^9-#", "m/#", "#^2", "#(n+1)", "m^2#", "2^m #",
  "log m #", "log(#)", "sqrt(#)", "2^(#)", "-#",
]

const bare_places = [
  "2^#", "2^ -#", "2^m^#", "log #", "lg -#", "log_B #", "log_1.5#", "log^2 #", "log^# m", "sqrt #",
  "log(sqrt #)",
]

test "a space may be left out just when the name is a factor, and a size in the parentheses" (
  pieces: [Piece; 2],
) {
  name = each("n", "β", "rows")
  group = "({pieces.map(piece => piece.text.replace("#", name)).join(" + ")})"
  has_size = pieces.any(piece => piece.has_size)

  for place in factor_places {
    text = place.replace("#", name + group)
    if has_size {
      expect reading_without_place(text)
        == reading_without_place(place.replace("#", "{name} {group}"))
    } else {
      expect reading(text) == refusal_at(place, no_function(name))
    }
  }

  for place in bare_places {
    expect reading(place.replace("#", name + group)) == refusal_at(place, two_meanings(name))
  }
}

test "a logarithm's base counts as a size in the parentheses" {
  expect parse(each("B(log_B n)", "B(log_B(n))")) == parse("B log_B n")
}
