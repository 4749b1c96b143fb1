// Times inputs that a careless step makes very slow, from their text to the printed rule.
import shortrule { Form, parse_formula, parse_table, simplify_formula, simplify_table }
import ./support/checks { Length, check, length_of, timed }
import ./support/inputs { areas, chain, switch }

// The input is a table if it has a bar, and otherwise a formula.
fn run(name: Str, input: Str, form: Form, length: Length, effort: Size? = none) {
  rule = timed(name, 10s, () => {
    found = if input.has('|') {
      simplify_table(parse_table(input), form, effort)
    } else {
      simplify_formula(parse_formula(input), form: form, effort: effort)
    }

    Console.print("{name}: {found.text().size} bytes")
    found
  })

  check(name, rule, length_of(rule) == length)
}

fn chain_table(branches: Size) -> Text {
  var text = "{List.filled_by(branches, n => "a{n} s{n}").join(" ")} | r\n"
  for n in 0..branches {
    text.add("{"- 0 ".repeat(n)}0 1 {"- - ".repeat(branches - n - 1)}| 1\n")
  }

  text + "else | 0"
}

fn main() {
  run("21 branches", chain(21, _ => true), :or_of_ands, (22, 274))
  run("40 branches", chain(40, _ => true), :or_of_ands, (41, 901))
  run("40 branches, with odd ones negated", chain(40, n => n % 2 == 1), :or_of_ands, (41, 901))
  run("40 branches, as an and-of-ors", chain(40, _ => false), :and_of_ors, (41, 901))
  run("200 branches", chain(200, n => n % 3 > 0), :or_of_ands, (201, 20_501))
  run("20 rows", chain_table(20), :or_of_ands, (20, 230))

  run("a switch of 85 parts", switch(85), :and_of_ors, (86, 338))
  run("a switch of 200 parts", switch(200), :and_of_ors, (201, 798))
  run("a switch of 20 parts, with no effort", switch(20), :and_of_ors, (21, 78), effort: 0)

  run("200 areas", areas(200), :or_of_ands, (200, 800))
  run("200 areas, with no effort", areas(200), :or_of_ands, (200, 800), effort: 0)
}
