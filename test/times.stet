// Times inputs that a careless step makes very slow, from their text to the printed rule.
import shortrule { Form, parse_formula, parse_table, simplify_formula, simplify_table }

// The input is a table if it has a bar, and otherwise a formula.
fn check(name: Str, input: Str, form: Form, terms: Int, literals: Int, effort: Size? = none) {
  start = Clock.monotonic()
  rule = if input.has('|') {
    simplify_table(parse_table(input), form, effort)
  } else {
    simplify_formula(parse_formula(input), form: form, effort: effort)
  }

  printed = rule.text()
  elapsed = Clock.monotonic() - start
  Console.print("{name}: {printed.size} bytes in {elapsed}")
  if rule.terms.size != terms or rule.terms.sum(term => term.size) != literals {
    panic("that isn't the expected rule")
  }

  if elapsed >= 10s { panic("that took too long") }
}

fn chain(branches: Size, is_negated: fn(Size) -> Bool) -> Text {
  var text = "z"
  for n in reverse 0..branches {
    text = "{if is_negated(n) { "not " } else { "" }}a{n} and s{n} or not s{n} and ({text})"
  }

  text
}

fn chain_table(branches: Size) -> Text {
  var text = "{List.filled_by(branches, n => "a{n} s{n}").join(" ")} | r\n"
  for n in 0..branches {
    text.add("{"- 0 ".repeat(n)}0 1 {"- - ".repeat(branches - n - 1)}| 1\n")
  }

  text + "else | 0"
}

fn switch(parts: Size) -> Text {
  List.filled_by(parts, n => "f{n} and kind == {n}").join(" or ")
}

fn areas(count: Size) -> Text {
  parts = List.filled_by(count, n => {
    (a, b) = (7919 * n % 10007, 31 * n * n % 10007)
    "x >= {a} and x < {a + 50} and y >= {b} and y < {b + 50}"
  })

  parts.join(" or ")
}

fn main() {
  check("21 branches", chain(21, _ => true), :or_of_ands, 22, 274)
  check("40 branches", chain(40, _ => true), :or_of_ands, 41, 901)
  check("40 branches, with odd ones negated", chain(40, n => n % 2 == 1), :or_of_ands, 41, 901)
  check("40 branches, as an and-of-ors", chain(40, _ => false), :and_of_ors, 41, 901)
  check("200 branches", chain(200, n => n % 3 > 0), :or_of_ands, 201, 20_501)
  check("20 rows", chain_table(20), :or_of_ands, 20, 230)

  check("a switch of 85 parts", switch(85), :and_of_ors, 86, 338)
  check("a switch of 200 parts", switch(200), :and_of_ors, 201, 798)
  check("a switch of 20 parts, with no effort", switch(20), :and_of_ors, 21, 78, effort: 0)

  check("200 areas", areas(200), :or_of_ands, 200, 800)
  check("200 areas, with no effort", areas(200), :or_of_ands, 200, 800, effort: 0)
}
