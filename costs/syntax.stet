// Reads a formula, such as `n^2 log n + 2^(k/2)`, into a tree.

import big { Integer }
import scan { Scanner }

import ../numbers/rational { Rational }
import ../terms/names { LogName, is_name, is_run_of_logs, is_word_char, log_base_size, log_name }

// `at` is where the formula starts in the text, for errors.
pub data Formula { at: Size, shape: Shape }

// `subtracted` is a term of a sum, and starts at its minus sign. `negated` is any other minus sign,
// as in `-n` or `n * -1`. A logarithm's argument is Frozen so that a fault can hold it without a
// copy.
pub type Shape =
  | number(Rational)
  | size(Text)
  | sum(List<Formula>)
  | product(List<Formula>)
  | subtracted(Formula)
  | negated(Formula)
  | inverse(Formula)
  | power(Formula, Formula)
  | log(FixedBase, Frozen<Formula>)

// The base of `lg` or `log_3`, of `ln`, or of a plain `log`.
pub type FixedBase = number(Rational) | natural | unstated

// Returns whether it mentions no size.
pub fn Formula.is_constant(self) -> Bool {
  match @shape {
    :number(_) => true
    :size(_) => false
    :sum(parts) | :product(parts) => parts.all(part => part.is_constant())
    :subtracted(inner) | :negated(inner) | :inverse(inner) => inner.is_constant()
    :log(_, inner) => inner.is_constant()
    :power(base, power) => base.is_constant() and power.is_constant()
  }
}

// Returns whether a term is subtracted, other than in an exponent or an exponential's base.
pub fn Formula.subtracts(self) -> Bool {
  match @shape {
    :number(_) | :size(_) => false
    :subtracted(_) => true
    :sum(parts) | :product(parts) => parts.any(part => part.subtracts())
    :negated(inner) | :inverse(inner) => inner.subtracts()
    :log(_, inner) => inner.subtracts()
    :power(base, power) => power.is_constant() and base.subtracts()
  }
}

// Returns the logarithms that aren't inside another.
pub fn Formula.outer_logs(self) -> List<Formula> {
  match @shape {
    :number(_) | :size(_) => []
    :sum(parts) | :product(parts) => parts.flat_map(part => part.outer_logs())
    :subtracted(inner) | :negated(inner) | :inverse(inner) => inner.outer_logs()
    :power(base, power) => base.outer_logs() + power.outer_logs()
    :log(_, _) => [self]
  }
}

// A logarithm's base as it's written.
type Base = fixed(FixedBase) | size(Text)

// Where an operand stands. It's `bare` if it's an exponent or a function's argument, with no
// parentheses of its own.
type Place = factor | bare

const digits = ascii_set("0123456789")
const missing_base = "expected a base right after the underscore"
const misplaced_o = "O( ) has to wrap the whole formula, and a size named O needs a * here"
const unclear_end = "use parentheses to show where the exponent or argument ends"

// The formula may be wrapped in `O( )`.
pub fn parse(text: Str) -> Formula {
  var input = scan.new(text)
  formula = read_wrapped(edit input) else read_sum(edit input)
  input.expect_end()
  formula
}

// Reads a formula in `O( )`. Reads nothing, and returns none, if the formula isn't wrapped.
fn read_wrapped(edit input: Scanner) -> Formula? {
  var ahead = copy input
  if not ahead.eat_token("O") { return none }
  kind = kind_of_o(ahead)
  if not ahead.eat_token("(") { return none }

  // This is read even if it isn't the whole formula, so that a fault in it wins over a misplaced O.
  inner = read_group(edit ahead)
  if not kind.wraps { return none }
  input = ahead
  inner
}

// `O` is both Big-O and a valid name, so what follows it decides. An O that `wraps` is Big-O if it
// starts the formula. Any other gets its `refusal`, or is a size if it has none. Without those,
// `O (n) + m` would be read as `O n + m`.
table KindOfO  | wraps: Bool | refusal: Str? {
  unspaced     | true        | "there's no function named O"  // O(n)
  ends_formula | true        | misplaced_o                    // O (n)
  covers_part  | false       | misplaced_o                    // O (n) + m
  size         | false       | none                           // O n, or O (n)^2
}

// Takes the input just after an O.
fn kind_of_o(input: Scanner) -> KindOfO {
  if input.peek() == '(' { return :unspaced }

  var walk = GroupWalk { ahead: input }
  if walk.ahead.skip_to_token() != '(' { return :size }
  while walk.step() {}

  // A missing `)` is reported when it's reached. A power has to be read, since `O (4/3)^n` is
  // printed.
  if walk.depth > 0 or walk.ahead.eat_token("^") { return :size }
  if walk.ahead.skip_to_token() is none { :ends_formula } else { :covers_part }
}

fn read_sum(edit input: Scanner) -> Formula {
  var parts = List.filled(1, read_product(edit input))
  loop {
    if input.eat_token("+") {
      parts.push(read_product(edit input))
    } else if input.skip_to_token() == '-' {
      at = input.offset()
      input.expect_token("-")
      parts.push(Formula { at, shape: :subtracted(read_product(edit input)) })
    } else {
      return if parts is [only] { only } else { Formula { at: parts[0].at, shape: :sum(parts) } }
    }
  }
}

fn read_product(edit input: Scanner) -> Formula {
  var parts = List.filled(1, read_power(edit input, :factor))
  loop {
    if input.eat_token("*") {
      parts.push(read_power(edit input, :factor))
    } else if input.eat_token("/") {
      divisor = read_power(edit input, :factor)
      parts.push(Formula { at: divisor.at, shape: :inverse(divisor) })
    } else if is_factor_next(input) {
      // People write `n / p log n` for both `(n / p) log n` and `n / (p log n)`.
      if parts[parts.size - 1].shape is :inverse(_) {
        fail input.error("use parentheses to show where the divisor ends")
      }

      parts.push(read_power(edit input, :factor))
    } else {
      return if parts is [only] {
        only
      } else {
        Formula { at: parts[0].at, shape: :product(parts) }
      }
    }
  }
}

fn is_factor_next(input: Scanner) -> Bool {
  input.peek() is some(next) and (next == '(' or is_word_char(next))
}

fn read_power(edit input: Scanner, place: Place) -> Formula {
  max_depth 100  // This keeps a formula from overflowing the stack.

  _ = input.skip_to_token()
  at = input.offset()
  if input.eat("-") {
    return Formula { at, shape: :negated(read_power(edit input, place)) }
  }

  base = read_operand(edit input, place)
  if not input.eat_token("^") { return base }

  is_grouped = input.skip_to_token() == '('
  power = read_power(edit input, :bare)

  // `2^2n` would be read as 4 n, which is unlikely to be what's meant.
  if not is_grouped and is_factor_next(input) and base.is_constant() and power.is_constant() {
    fail input.error("use parentheses to show where the exponent ends")
  }

  Formula { at, shape: :power(base, power) }
}

fn read_operand(edit input: Scanner, place: Place) -> Formula {
  at = input.offset()
  if input.eat("(") { return read_group(edit input) }
  if read_number(edit input) is some(value) { return Formula { at, shape: :number(value) } }

  var ahead = copy input
  word = ahead.eat_chars_while(is_word_char)
  if log_name(word) is some(name) { return read_log(edit input, word, name) }

  input = ahead
  if word == "sqrt" {
    half = Formula { at, shape: :number(Rational(1, 2)) }
    return Formula { at, shape: :power(read_argument(edit input), half) }
  }

  if is_run_of_logs(word) { fail input.error_at(at, "put spaces between the logarithms") }
  if not is_name(word) { fail input.error_at(at, "expected a size or a number") }
  if word == "O" and kind_of_o(input).refusal is some(reason) { fail input.error_at(at, reason) }

  if input.peek() == '(' and product_refusal(word, place, input) is some(reason) {
    fail input.error_at(at, reason)
  }

  Formula { at, shape: :size(word) }
}

// Says why a name can't be multiplied by the parentheses that follow it at once, if it can't.
fn product_refusal(name: Str, place: Place, input: Scanner) -> Text? {
  no_function = "there's no function named {name}, so leave a space for a product"

  // `2^n(n-1)/2` is written for both `2^n (n-1)/2` and `2^(n (n-1)/2)`.
  if place is :bare { return "{no_function}, and {unclear_end}" }

  // Reading `exp(n)` as a product of two sizes would give a wrong answer silently.
  if is_size_in_next_group(name, input) { none } else { no_function }
}

// This only looks at words, since what's in the parentheses of `max(m, n)` isn't a formula.
fn is_size_in_next_group(name: Str, input: Scanner) -> Bool {
  var walk = GroupWalk { ahead: input }
  while walk.step() {
    walk.ahead.skip_while(digits)
    word = walk.ahead.eat_chars_while(is_word_char)

    // The inner `f` of `f(f(n))` would only be a size if another came after it.
    if (word == name and walk.ahead.peek() != '(') or log_base_size(word) == name { return true }
  }

  false
}

// Looks ahead through a group, starting at its `(`. It only counts parentheses, since reading the
// group would double the work at each level of nesting.
type GroupWalk { ahead: Scanner, depth: Int = 0 }

// Passes one character. Returns false if that closed the group, or the text has ended.
fn GroupWalk.step(edit self) -> Bool {
  match @ahead.next() {
    none => return false
    some('(') => @depth += 1
    some(')') => @depth -= 1
    some(_) => return true
  }

  @depth != 0
}

// Reads what follows an opening parenthesis.
fn read_group(edit input: Scanner) -> Formula {
  inner = read_sum(edit input)
  input.expect_token(")")
  inner
}

// Reads a logarithm, such as `log n`, `log^2 n`, `log_1.5(3)` or `log_B n`. `word` comes next.
fn read_log(edit input: Scanner, word: Str, name: LogName) -> Formula {
  at = input.offset()
  base = read_log_base(edit input, word, name)
  if base is :fixed(:number(value)) and value.compare(Rational(1)) <= 0 {
    fail input.error_at(at, "a logarithm's base has to be over 1")
  }

  if not input.eat_token("^") { return logarithm(at, base, read_argument(edit input)) }

  power = read_power(edit input, :bare)
  log = logarithm(at, base, read_argument(edit input))
  Formula { at, shape: :power(log, power) }
}

// Writes `log_B x` out as `log x / log B + 1`, since no logarithm is less than 1. Those two `log`s
// have no exact value, so it's refused in an exponent.
fn logarithm(at: Size, base: Base, take argument: Formula) -> Formula {
  match base {
    :fixed(fixed) => Formula { at, shape: :log(fixed, Frozen.of(argument)) }
    :size(name) => {
      above = Formula { at, shape: :log(:unstated, Frozen.of(argument)) }
      below = Formula { at, shape: :log(:unstated, Frozen.of(Formula { at, shape: :size(name) })) }
      quotient = Formula { at, shape: :product([above, Formula { at, shape: :inverse(below) }]) }
      Formula { at, shape: :sum([quotient, Formula { at, shape: :number(Rational(1)) }]) }
    }
  }
}

// Reads a logarithm's name, and returns its base. A number may go on past `word`, as in `log_1.5`.
fn read_log_base(edit input: Scanner, word: Str, name: LogName) -> Base {
  input.expect_token(if name is :numbered(start) { start } else { word })
  match name {
    :plain => :fixed(:unstated)
    :natural => :fixed(:natural)
    :binary => :fixed(:number(Rational(2)))
    :sized(size) => :size(size)
    :numbered(_) => :fixed(:number(read_base_number(edit input)))
  }
}

// Reads a base such as `2`, `1.5` or `(3/2)`.
fn read_base_number(edit input: Scanner) -> Rational {
  if not input.eat("(") {
    // `log_ B n` would be read as `log(B) n`.
    return read_number(edit input) else fail input.error(missing_base)
  }

  numerator = read_number(edit input) else fail input.error("expected a number")
  denominator = if input.eat("/") { read_number(edit input) } else { Rational(1) }
  input.expect_token(")")
  if denominator is some(value) and not value.is_zero() { return numerator.over(value) }
  fail input.error("a logarithm's base has to be a fraction")
}

// A function takes what's in parentheses, or else the one factor that follows it.
fn read_argument(edit input: Scanner) -> Formula {
  if input.eat_token("(") { return read_group(edit input) }

  // `log 2n` would be read as `log(2) n`.
  if input.peek() is some('0'..='9') { fail input.error("put this argument in parentheses") }
  read_power(edit input, :bare)
}

// Reads a decimal number, if one comes next.
fn read_number(edit input: Scanner) -> Rational? {
  at = input.offset()
  whole = input.eat_while(digits)
  if whole.is_empty() { return none }

  places = if input.eat(".") { input.eat_while(digits) } else { "" }

  // `1e6` would be read as a size named e6, and `1e+6` as `e + 6`.
  if is_power_of_ten_next(input) {
    fail input.error_at(at, "write the number out, or leave a space after it")
  }

  numerator = Integer.parse_decimal(whole + places)
    else fail input.error_at(at, "a number can't have over {big.max_decimal_digits} digits")
  Rational.from_decimal(numerator, places.size)
}

fn is_power_of_ten_next(input: Scanner) -> Bool {
  input.rest.bytes is ['e' | 'E', '0'..='9', ..] | ['e' | 'E', '+' | '-', '0'..='9', ..]
}
