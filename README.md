# shortrule
Conditions grow by patches until nobody can read them. This package for Stet programs turns a
tangled condition or a truth table into a small rule that gives the same answers. You can tell it
which cases never occur, and it uses those to shorten the rule further. It also lists the variables
that turned out to be irrelevant.

The rule is proved to agree with your input, and to have no term or variable to spare. Reading and
printing text are only tested. [What's proved](#whats-proved) has the details. If you're going to
paste a rule into code, read [the traps](#traps-when-you-paste-from-code-and-back) first.

## Getting started
Run these commands in an empty folder. In the second, put the path of the folder that has this file.

```sh
stet new . tool empty --name rules
stet add PATH/TO/SHORTRULE local/shortrule
cat > src/main.stet <<'END'
import local/shortrule

fn main() {
  formula = shortrule.parse_formula("member and big or member and not big and not abroad or big")
  never_happens = shortrule.parse_formula("member and abroad")
  rule = shortrule.simplify_formula(formula, dont_care: never_happens)
  Console.print("Free shipping: {rule}")
  Console.print("Irrelevant: {rule.irrelevant().join(", ")}")

  alarms = shortrule.parse_table("""
    armed door_open motion | alarm
    1     1         -      | 1
    1     0         1      | 1
    0     1         1      | -   # This never happens.
    else                   | 0
    """)

  alarm = shortrule.simplify_table(alarms, form: :and_of_ors)
  Console.print("Alarm: {alarm}")
  Console.print("Armed, with nothing happening: {alarm.holds([true, false, false])}")
}
END
stet run
```

The last command prints this:

```
Free shipping: member or big
Irrelevant: abroad
Alarm: armed and (door_open or motion)
Armed, with nothing happening: false
```

demo/main.stet is another program to start from.

## Calls
| Call | What it does |
|-|-|
| `simplify_formula(formula, dont_care, form, effort)` | Returns a rule that equals `formula` wherever `dont_care` is false. Only `formula` is needed. |
| `simplify_table(table, form, effort)` | Returns a rule for a table, or fails with a `TableError`. Only `table` is needed. |
| `parse_formula(text)`, `parse_table(text)` | Read a `Formula` or a `Table`, or fail with a `ParseError` that has a line and a column. You can also build those values yourself. |
| `"{rule}"` | Prints a rule as a formula that `parse_formula` can read. See Comparisons for how a negated one prints. |
| `rule.holds(case)` | Returns its answer, given a value for each of `rule.variables`. Those are a table's columns, or the names in the formulas in order of first appearance. |
| `rule.holds_for(values, answers)` | Returns its answer for real values, given by name, or fails with a `ValueError`. See Comparisons. |
| `parse_number(text)` | Reads a `Number` of any length for `holds_for`, or fails with a `ParseError`. |
| `rule.terms` | Its terms, shortest first. Each is a list of `Literal { variable, value }`, where `variable` is a position in `rule.variables`. |
| `rule.irrelevant()` | Returns the variables that it doesn't use, all of which can be ignored together. |
| `rule.is_shortest` | True if the search showed that no rule of this form, made of the same variables, has fewer terms, or as many terms and fewer variables in them. |

`form` is `:or_of_ands`, which is the default, or `:and_of_ors`. A *term* is one of the parts that
the outer operator joins, so `a or (b and c)` has two. A *case* is an answer for each variable.
[How short a rule is](#how-short-a-rule-is) explains `effort`.

## Formulas and tables
**Formulas** have names, `true`, `false`, parentheses up to 500 deep, and these operators, from the
tightest: `not` or `!`; `==` and `!=`; `and` or `&&`; `or` or `||`; and `->` for "implies". A name
is a word such as `user.is_admin`, a comparison such as `age > 18`, or any text in backticks, such
as `` `first order` ``. `null` is a keyword too.

**Tables** have a line for the heading and one for each row, with 1, 0, yes, no, true or false in
each cell. A dash means "either" before the bar, and "doesn't matter" after it. Rows may overlap,
and their order makes no difference. A case that one row gives as true or false matters, even if
another row has a dash for it. A table is refused if it gives a case as both true and false, or
leaves one out and has no `else` row. The error shows such a case. For a table of everything that
was ever observed, end with `else | -`.

In a table's text, a row whose cells are all dashes, the result's too, is a `ParseError` wherever it
stands, since `- - - | -` could be meant as an underline. Remove the line, or end the table with
`else | -`. A `Table` that you build may have such a row.

## Comparisons
A variable can be a comparison, such as `age >= 18`. The package knows how the comparisons of one
subject relate, and can answer for real values.

```stet
import local/shortrule

fn main() {
  tangled = "age >= 18 and age >= 65 or age >= 18 and member or age < 18 and member"
  rule = shortrule.simplify_formula(shortrule.parse_formula(tangled))
  Console.print("{rule}")  // age >= 65 or member

  var values = Map<Text, shortrule.Value>(), answers = Map<Text, Bool>()
  values["age"] = :number(shortrule.parse_number("64.5"))
  answers["member"] = false
  Console.print("{rule.holds_for(values, answers)}")  // false
}
```

A comparison is a subject, an operator and a constant, in that order. A subject is a name that needs
no backticks.

| Constant | Operators | How it's written |
|-|-|-|
| A number | `<`, `<=`, `>`, `>=`, `==`, `!=` | An optional minus, digits, and optionally a point and more digits. Numbers of any length are compared exactly, and `3.0` equals `3`. |
| A text | `==`, `!=` | On one line in double quotes, inside which two stand for one. Case matters. |
| Null | `==`, `!=` | `null` |

Each comparison is one variable. It stands wherever a name can, also in a table's heading, so it
binds tighter than `not`. Its name is as written, but with one space on each side of the operator.
Any name whose whole text reads as a comparison is one too, even in backticks or built by a program.
It keeps its spelling, and prints in backticks unless it reads back as the same name. `a == b`
compares two yes-or-no variables, and a subject's name standing alone is an unrelated one.

A subject holds one value, of any kind that it's compared with among the rule's variables: any
number, any text, or null. If it's only compared with null, it can hold anything. Where the value
and the constant differ in kind, `!=` is true and every other operator is false. Different subjects
are unrelated. **Numbers aren't taken to be whole,** so `n > 3 and n < 4` can be true, and
`age > 17` isn't the same as `age >= 18`.

A combination of answers that no values can give isn't a case at all, here or anywhere else in this
file. It never matters, a table needn't list it, rows may disagree about it, and `else` doesn't
reach it. A rule's variables only include comparisons that you wrote.

**A negated comparison prints with the opposite operator,** so `not (age >= 65)` prints as
`age < 65`. The opposites are `<` and `>=`, `>` and `<=`, and `==` and `!=`. The subject and the
constant stay as you spelled them. Only the text changes, and the opposite doesn't become one of the
rule's variables. The `not` stays:
- If the name prints in backticks.
- If the opposite, spelled just that way, is listed as irrelevant.
- If the subject can be null or a text, and the operator is `<`, `<=`, `>` or `>=`. For a null
  `age`, `not (age < 18)` is true but `age >= 18` is false, so `not (age < 18) or age == null`
  prints as `not (age < 18)`. The opposite is still printed if each such value is settled by another
  comparison in the term, or by one other term that negates no such comparison itself. So you get
  `age != null and age >= 18`, and `age == null or (age >= 18 and member)`.

The text gives the rule's answer for any values that the subjects can hold, even in a case that
doesn't matter.

`holds_for` takes a `:number(n)`, `:text(t)` or `:null` for each subject in `values`, and a Bool for
each plain variable in `answers`. You may leave out whatever the rule's terms don't use, and names
that it doesn't know are ignored. It fails with `:missing_value(subject)` or `:missing_answer(name)`
if the terms use one that's missing, and with `:wrong_kind(subject)` if any subject is given a value
that it can't hold. The error is for the first of those in the order of `rule.variables`.

## Traps when you paste from code and back
The package reads its own small language, and that doesn't always mean what yours does.

**A name, `true` or `false` after `==` is a yes-or-no value, and not a constant to compare with.**
- `status == ACTIVE` compares two yes-or-no variables, and gives
  `(not status and not ACTIVE) or (status and ACTIVE)`. Write `status == "ACTIVE"`.
- Python's `x == None` is read in the same way. Write `x == null`.
- `flag == false` becomes `not flag`, which in JavaScript or Python is also true for a null. If
  `flag` can be null, write `flag == "false"`, and take the quotes off when you paste the rule back.

**A null check can be dropped, or stop guarding what follows it.** Check each one by hand before you
paste a rule back.
- `age != null and age < 18` gives `age < 18`, since here that's already false for a null. For a
  null it's true in JavaScript, and an error in Python.
- As an and-of-ors, `user != null and user.age > 18 or guest` gives
  `(user != null or guest) and (user.age > 18 or guest)`. That reads `user.age` for a guest whose
  `user` is null.

**Simplifying a printed rule again can forget that a subject may be null.**
`not (age < 18) or age == null` gives `not (age < 18)`, which is true for a null. That text no longer
mentions null, so a second call gives `age >= 18`, which is false for one. Start from the original,
or mention the null again with the `dont_care` formula `age == null and false`.

**A version is read as a decimal.** `v >= 1.10 and v >= 1.9` gives `v >= 1.9`, which lets version
1.9 in. Give every minor version the same number of digits, as in `1.09`.

**A row that no values can give is dropped without a word.** This table's columns were swapped by
mistake, and nobody is at least 65 but under 18, so it gives `false`.

```
age >= 65  age >= 18 | r
1          0         | 1
else                 | 0
```

**A rule can rest on a variable that's only in `dont_care`.** `a and b`, with the `dont_care` formula
`c != (a and b)`, gives `c`, and lists `a` and `b` as irrelevant. So only name variables there that
your code can read.

## How short a rule is
The package merges cases into the broadest valid terms, takes the essential ones, and searches for
the cheapest set that covers the rest. Each stage stops after about `effort` steps. If one is cut
short, the rule is still right and has nothing to spare, but `is_shortest` may be false. Such a rule
can be far from the shortest, and more effort may find a shorter one.

An `effort` that you give is used as given. If you give none, it's 1,000 times the size of your
input, and at least `default_effort`, which is 100,000,000 steps and takes a fraction of a second. A
table's size is its cells before the bar that aren't dashes. A formula's is the names written in it
and in `dont_care`, with repeats.

If the input is already a list of terms in the form that you ask for, the rule is never longer, at
any effort. It has fewer terms, or as many terms and no more variables in them. For an or-of-ands,
these inputs count:
- A formula that's an or of ands of names and negated names, however parentheses group them. One
  term alone counts, as does a term of one name.
- A table's rows that give true, unless its `else` gives true. Each is a term of its cells that
  aren't dashes.

For an and-of-ors, swap "and" with "or", and true with false.

## How long it takes
A condition or a table that a person wrote usually takes well under a second. These larger ones were
each timed once, in a program made by `stet build`, since `stet run` doesn't optimize.

| Input | Time and memory | Known to be shortest |
|-|-|-|
| A random table of 8 variables | 2 ms | yes |
| A random table of 12 variables | 0.2 s | no |
| A random table of 16 variables (65,536 rows) | 5 s | no |
| A random table of 20 variables (a million rows) | 155 s and 7.8 GB | no |
| The same, with `effort: default_effort` | 23 s and 3.6 GB | no |
| 2,000 rows of 100 variables, which follow a rule of three terms | 0.8 s | no, though it finds that rule |
| 20,000 such rows | 10 s and 1.6 GB | no, though it finds that rule |
| An or of 500 pairs (1,000 variables) | 0.3 s | yes |
| An or of 2,000 pairs | 5 s and 1.8 GB | no, though it finds that rule |
| An or of 200 codes of one subject | 0.2 s | yes |
| An or of 2,000 such codes | 10 s and 1 GB | no, though it finds that rule |
| An if-else chain of 300 branches | 1 s | no, though it finds the shortest |
| A switch of 200 cases on one subject, as an and-of-ors | 1 s | no |
| An or of 200 map areas, each a range of `x` and a range of `y` | 2 s | no, though it finds that rule |
| An or of 400 such areas | 9 s and 1 GB | no, though it finds that rule |

`effort` only limits the search, so run untrusted input under limits of your own. Four kinds of
input can be slow at any effort.

- **The rule is huge.** "An odd number of these 30" needs 2^29 terms.
- **There are thousands of variables.** Time and memory can grow with the square of their number, so
  a plain or of 5,000 names takes about 20 s and 4 GB.
- **The variables are tied together in a web.** Cases are kept in a decision diagram, which is only
  small if variables that belong together are near each other in it. The package looks for such an
  order, but there may be none. A table in which each of 30 yes-or-no roles has 4 of 30 resources,
  chosen at random, takes over 15 s and gigabytes. Comparisons of one subject tie their terms
  together too, even if none is written twice. So an or of 40 terms, each with limits on three of 20
  subjects, takes 17 s and 3.3 GB, where plain names take under 0.1 s. A decision tree with 255
  limits on 30 subjects takes over a minute.
- **There are hundreds of ranges on two or more subjects.** Time can grow with the cube of their
  number, above all in the form that they weren't written in. As an and-of-ors, 200 map areas take
  5 s, and 400 take over 25 s and gigabytes.

Each variable also takes stack space, and so does each level of a `Formula` that you build yourself.
A native program's stack has room for 100,000 of either, but 200,000 variables or a million levels
can panic. That's only about the stack, and time or memory usually runs out much sooner.

## What's proved
For every `Formula` and `Table`, in both forms and with any effort, if the call comes to an end
without a panic:
- The rule agrees with the input in every case that matters, and `holds` gives the rule's answer.
- Dropping any term, or any variable from a term, changes a case that matters.
- A combination of answers is left out as impossible exactly when no values that the subjects can
  hold give it. Such a combination never keeps a term or a variable, gets a table refused or shows
  in a refusal.
- `holds_for` gives the rule's answer for your values, and those that you leave out couldn't change
  it. It fails exactly when a value that the terms use is missing or a subject can't hold its value.
  The error is for the first of those.
- A table is refused exactly when it gives a case as both true and false, leaves one out with no
  `else`, repeats a name or has a row of the wrong width. The name, rows or case in the error really
  have that problem.
- `irrelevant` lists exactly the variables that no term uses, and those never affect the rule's
  answer.
- If `is_shortest` is true, no right rule of that form, made of the same variables, has fewer terms,
  or as many terms and fewer variables in them. A comparison that you didn't write may still be
  shorter, as `age >= 18` is for `age == 18 or age > 18`.
- If the input is already a list of terms in the requested form, the rule is no longer than that
  list. A name that's repeated within a term counts each time.
- `variables` is a table's columns. For a formula it's just the names in `formula` and then in
  `dont_care`, each of them once, in order of first appearance.
- A rule's terms come shortest first, and each literal's `variable` is a position in `variables`.
  `holds` doesn't panic if it's given a value for each of those.

The proofs have these limits:
- They say nothing about the text that's read or printed. They're about `rule.terms`, and the
  printed rule can have a comparison to spare, such as the first in `age != null and age >= 18`.
- They only cover the kinds of value that you compare a subject with, so `age < 18 or age >= 18`
  gives `true`. If `age` can be null, compare it with `null` somewhere in your input.
- They take as given which comparison a name reads as, and what it answers for a value. Your own
  language may answer differently. Here `age < 18` is false for a null, so
  `age != null and age < 18` loses its null check.
- They rely on the claims of Stet's own libraries.

## What's only tested
Most of these are tested on examples, and on drawn inputs that are compared with a separate, slow
model.
- **What a formula's or a table's text means** is tested in every spelling, and with words lost,
  repeated or out of place. The places and messages of errors are only tested on examples.
- **What a comparison means** is tested on a grid of values. That covers which comparison a name
  reads as, how numbers are ordered, and which values are of one kind.
- **A printed rule** is read back and compared with the rule, and so is each `not` that it keeps.
- **That the search ever finishes,** so that `is_shortest` is true, is tested against an exhaustive
  search. It finishes on every table of three variables, and on random ones of five and six.
- **How short a rule is when the search doesn't finish** is tested on a few large inputs.
- **That a call gives the same rule each time,** and which effort it gets by default, are tested on
  small inputs. The package reads no clock and draws no random numbers.
- **That a refusal shows the first bad case** is tested on drawn tables.
- **Time** is tested by limits on the steps or seconds that large inputs take. Memory was only
  measured by hand.
- **That calls end and don't panic** is tested too, and is proved only for `holds`. Indexes and sums
  that aren't proved safe are checked at run time.

`holds` checks on every call that it has the right number of values, and panics if it doesn't.

## Working on the package
A change has to pass `stet prove --thorough` and then `stet test --thorough --scripts`. NOTES.md has
the rules that must always hold, and the finer points of the text formats.

shortrule.stet is the interface, and has the claims about its calls. A call goes through these steps.
1. syntax/ reads the text.
2. core/formula/ or core/truth_table.stet turns the input into sets of cases, within those that
   core/subjects.stet finds possible.
3. core/pipeline.stet repeats that with each order that search/ordering.stet chooses, until the sets
   fit in a diagram.
4. search/propose.stet proposes terms, and proves that a search which finishes has overlooked nothing
   shorter.
5. core/tighten.stet makes those terms right, with nothing to spare. It gets any that are missing
   from search/seed.stet, search/fallback.stet or the input's own terms.
6. syntax/ prints the rule, or core/asking.stet turns real values into a case for it.

The longer lemmas are in core/proofs/ and search/proofs/. The tests are in four places.

| Place | What it's for | How to run it |
|-|-|-|
| x.tests, beside x.stet | These test one module, and can see its private parts. | `stet test` |
| tests/ | These call the package as a user would, on examples and against slow models. | `stet test` |
| test/ | These scripts are built programs, which check large inputs and their times. test/support/ has the inputs and checks that they share with tests/. | `stet test --scripts` |
| slow/ | This script is too slow for every change, and needs a quiet machine. | By hand, as its first lines say |
