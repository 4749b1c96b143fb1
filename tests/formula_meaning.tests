// Compares what a formula's text is taken to mean with a slow reading of README.md, which splits a
// list of tokens at its loosest operator and shares nothing with the parser.

import random { Rng }
import shortrule { Form }
import ../core/helpers { every_case }
import ./shorthands { pick }

type Operator = implies | either | both | equals | differs
type Token = name(Size) | constant(Bool) | negation | operator(Operator) | open | close

const names: List<Text> = ["p", "P", "order", "user.is_admin", "a`b or c"]
const written_names: List<Text> = ["p", "P", "order", "user.is_admin", "`a``b or c`"]

table tightness(operator: Operator) -> Int {
  :implies            => 0
  :either             => 1
  :both               => 2
  :equals or :differs => 3
}

// Bit n of a meaning is the answer in case number n, where name v has the value of bit v of n.
type Meaning = u32

const name_meanings: List<Meaning> = [
  0xaaaa_aaaa, 0xcccc_cccc, 0xf0f0_f0f0, 0xff00_ff00, 0xffff_0000,
]

table apply(operator: Operator, left: Meaning, right: Meaning) -> Meaning {
  :implies | _ | _ => ~left | right
  :either  | _ | _ => left | right
  :both    | _ | _ => left & right
  :equals  | _ | _ => ~(left ^ right)
  :differs | _ | _ => left ^ right
}

// Returns none if the tokens aren't a formula.
fn meaning_of(tokens: [Token]) -> Meaning? {
  var outer = List<(Size, Operator)>(), depth = 0
  for at, token in tokens {
    if token is :open { depth += 1 }
    if token is :close { depth -= 1 }
    if depth < 0 { return none }
    if depth == 0 and token is :operator(operator) { outer.push((at, operator)) }
  }

  // Splitting at the first of several makes `a -> b -> c` mean `a -> (b -> c)`.
  if outer.min_by(each => (tightness(each.1), each.0)) is some((at, operator)) {
    if operator is :equals | :differs and outer.size > 1 { return none }
    return apply(operator, try meaning_of(tokens[..at]), try meaning_of(tokens[at + 1..]))
  }

  match tokens {
    [:name(variable)] => name_meanings[variable]
    [:constant(value)] => if value { Meaning.max_value() } else { 0 }
    [:negation, ..] => ~(try meaning_of(tokens[1..]))
    [:open, .., :close] => meaning_of(tokens[1..tokens.size - 1])
    else => none
  }
}

fn spellings(token: Token) -> List<Text> {
  match token {
    :name(variable) => [written_names[variable]]
    :constant(true) => ["true", "TRUE", "True"]
    :constant(false) => ["false", "FALSE", "False"]
    :negation => ["not", "!", "NOT"]
    :operator(:implies) => ["->"]
    :operator(:either) => ["or", "||", "OR"]
    :operator(:both) => ["and", "&&", "And"]
    :operator(:equals) => ["=="]
    :operator(:differs) => ["!="]
    :open => ["("]
    :close => [")"]
  }
}

// Only a word and a symbol can do without a space between them.
fn text_of(edit rng: Rng, tokens: [Token]) -> Text {
  var text = "", was_word = false
  for token in tokens {
    spelling = pick(edit rng, spellings(token))
    is_word = spelling[0].is_letter() or spelling[0] == '`'
    if is_word == was_word or rng.below(2) == 0 {
      text.add(pick(edit rng, [" ", " ", "\t", "\n", "\r\n  "]))
    }

    text.add(spelling)
    was_word = is_word
  }

  text
}

fn expect_same_reading(edit rng: Rng, tokens: [Token]) {
  text = text_of(edit rng, tokens)
  meaning = meaning_of(tokens) else {
    expect shortrule.parse_formula(text) fails _
    return
  }

  rule = shortrule.simplify_formula(shortrule.parse_formula(text), form: pick(edit rng, Form.all))
  var used = List<Size>()
  for token in tokens {
    if token is :name(variable) { used.push_unique(variable) }
  }

  expect rule.variables == used.map(variable => names[variable])
  for number, case in every_case(names.size) {
    expect rule.holds(used.map(variable => case[variable])) == ((meaning >> number) & 1 == 1)
  }
}

// Operands joined by any operators, so a few of these have a chain of comparisons.
fn random_tokens(edit rng: Rng, depth: Size) -> List<Token> {
  decreases depth

  var tokens = List<Token>()
  for at in 0..1 + rng.below(4) {
    if at > 0 { tokens.push(:operator(pick(edit rng, Operator.all))) }
    while rng.below(4) == 0 { tokens.push(:negation) }
    if depth > 0 and rng.below(3) == 0 {
      tokens.push(:open)
      tokens.append(random_tokens(edit rng, depth - 1))
      tokens.push(:close)
    } else if rng.below(10) == 0 {
      tokens.push(:constant(rng.below(2) == 0))
    } else {
      tokens.push(:name(rng.below(names.size)))
    }
  }

  tokens
}

test "every three operators in a row bind as README.md says" {
  var rng = random.new(0), tokens: List<Token> = [:name(3)]
  for variable in 0..3 {
    tokens.push(:operator(each(Operator.all)))
    if each(false, true) { tokens.push(:negation) }
    tokens.push(:name(variable))
  }

  expect_same_reading(edit rng, tokens)
}

test "a formula's text means what README.md says, however it's spelled" (seed: u32) {
  var rng = random.new(seed)
  for _ in 0..20 {
    tokens = random_tokens(edit rng, 3)
    expect_same_reading(edit rng, tokens)
  }
}

test "text with a token lost, repeated or out of place is refused, unless it's still a formula" (
  seed: u32,
) {
  var rng = random.new(seed)
  for _ in 0..20 {
    var tokens = random_tokens(edit rng, 2)
    token = tokens[rng.below(tokens.size)]
    if rng.below(2) == 0 { tokens.insert(rng.below(tokens.size + 1), token) }
    if rng.below(2) == 0 { _ = tokens.remove(rng.below(tokens.size)) }
    expect_same_reading(edit rng, tokens)
  }
}
