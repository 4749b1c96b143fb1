import ./helpers { problem_with }

const a = Formula.variable("a")
const b = Formula.variable("b")
const c = Formula.variable("c")

test "operators bind in the order not, ==, and, or, ->" {
  expect parse("a or b and not c") == :any_of([a, :all_of([b, :negation(c)])])
  expect parse("a and not b == c") == :all_of([a, :same(:negation(b), c)])
  expect parse("a or b -> c") == :any_of([:negation(:any_of([a, b])), c])
  expect parse("a -> b -> c") == :any_of([:negation(a), :negation(b), c])
  expect parse("(a or b) and c") == :all_of([:any_of([a, b]), c])
  expect parse("a != b") == :negation(:same(a, b))
}

test "conditions can be pasted from C or SQL" {
  expect parse("!a&&(b||!!c)") == parse("not a and (b or c)")
  expect parse("NOT a\n  AND TRUE Or False") == parse("not a and true or false")
  expect parse("true or false") == :any_of([:constant(true), :constant(false)])
}

test "a word that only starts like a keyword is a name" {
  name = each("order", "nothing", "android", "not_a", "true.x", "user.is_admin2", "größe", "notée")
  expect parse(name) == :variable(name)
}

test "any other name goes in backticks" {
  expect parse("`age > 18` or `or` or `a``b`")
    == :any_of([:variable("age > 18"), :variable("or"), :variable("a`b")])
}

test "a comparison is one variable, named as written but for the spaces around its operator" {
  expect parse("age==18") == :variable("age == 18")
  expect parse("t\n  <-04.50") == :variable("t < -04.50")
  expect parse(`state  ==  "open"`) == :variable(`state == "open"`)
  expect parse(`user.name!="a  ""b"" or"`) == :variable(`user.name != "a  ""b"" or"`)
  expect parse("größe != NULL") == :variable("größe != NULL")
}

test "a comparison stands wherever a name can" {
  adult = Formula.variable("age >= 18")
  expect parse("not age >= 18") == :negation(adult)
  expect parse("age >= 18 == a") == :same(adult, a)
  expect parse("a == b == 1") == :same(a, :variable("b == 1"))
  expect parse("age>=18->a") == :any_of([:negation(adult), a])
  expect parse("a == nullable") == :same(a, :variable("nullable"))
}

test "a comparison of any other shape is refused, with its place" {
  no_operand = "expected a variable, true, false or an opening parenthesis"
  expect problem_with(parse, "18 <= age") == "1:1 {no_operand}"
  expect problem_with(parse, "a < b") == "1:5 expected a number after <"
  expect problem_with(parse, `plan < "pro"`) == "1:8 expected a number after <"
  expect problem_with(parse, "age > null") == "1:7 expected a number after >"
  expect problem_with(parse, "n > 1.") == "1:7 expected a digit"
  expect problem_with(parse, "n > 1e3") == "1:6 expected the end of the number"
  expect problem_with(parse, `plan == "pro` + each("", "\n\"", `""`))
    == "1:9 this text has no closing quote on its line"
  expect problem_with(parse, each("null and a", "Null == a")) == "1:1 {no_operand}"
  expect problem_with(parse, "`age` > 18") == "1:7 expected an operator or the end"
}

test "every name reads back as it was spelled" (name: Text) {
  expect parse(spelled(name)) == :variable(name)
}

test "a mistake is reported with its place" {
  no_operand = "expected a variable, true, false or an opening parenthesis"
  expect problem_with(parse, "") == "1:1 {no_operand}"
  expect problem_with(parse, "a and\n  or b") == "2:3 {no_operand}"
  expect problem_with(parse, "¬a") == "1:1 {no_operand}"
  expect problem_with(parse, "a b") == "1:3 expected an operator or the end"
  expect problem_with(parse, "(a or b") == "1:8 expected an operator or a closing parenthesis"
  expect problem_with(parse, "a == b == c") == "1:8 a chain of comparisons needs parentheses"
  expect problem_with(parse, "a or `b") == "1:6 this name has no closing backtick"
}

test "parentheses can nest 500 deep, and no deeper" {
  expect parse("(".repeat(500) + "a" + ")".repeat(500)) == a
  expect problem_with(parse, "(".repeat(501)) == "1:502 parentheses are nested more than 500 deep"
}

test "no text makes the parser panic" (text: Text) { _ = problem_with(parse, text) }
