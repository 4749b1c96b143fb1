# shortrule
Turns a truth table or a tangled condition into a small equivalent rule, and uses the cases that
never occur to simplify it further.

Add it to your program with `stet add PATH/TO/THIS/FOLDER local/shortrule`. Then:

```stet
import local/shortrule

fn main() {
  formula = shortrule.parse_formula("member and big or member and not big and not abroad or big")
  never_happens = shortrule.parse_formula("member and abroad")
  rule = shortrule.simplify_formula(formula, dont_care: never_happens)
  Console.print("{rule}")                      // member or big
  Console.print(rule.irrelevant().join(", "))  // abroad

  alarms = shortrule.parse_table("""
    armed door_open motion | alarm
    1     1         -      | 1
    1     0         1      | 1
    0     1         1      | -   # This never happens.
    else                   | 0
    """)

  alarm = shortrule.simplify_table(alarms, form: :and_of_ors)
  Console.print("{alarm}")                              // armed and (door_open or motion)
  Console.print("{alarm.holds([true, false, false])}")  // false
}
```

demo/main.stet is another program to start from.

## Calls
| Call | What it does |
|-|-|
| `simplify_formula(formula, dont_care, form, effort)` | Returns a rule that equals `formula` wherever `dont_care` is false. Only `formula` is needed. |
| `simplify_table(table, form, effort)` | Returns a rule for a table, or fails with a `TableError`. Only `table` is needed. |
| `parse_formula(text)`, `parse_table(text)` | Read a `Formula` or a `Table`, or fail with a `ParseError` that has a line and a column. You can also build those values yourself. |
| `"{rule}"` | Prints a rule as a formula that `parse_formula` can read. See Comparisons for how a negated one prints. |
| `rule.holds(case)` | Returns its answer, given a value for each of `rule.variables`. Those are a table's columns, or the names in the formulas in order of first appearance. |
| `rule.holds_for(values, answers)` | Returns its answer for real values, given by name, or fails with a `ValueError`. See Comparisons. |
| `parse_number(text)` | Reads a `Number` of any length for `holds_for`, or fails with a `ParseError`. |
| `rule.terms` | Its terms, shortest first. Each is a list of `Literal { variable, value }`, where `variable` is a position in `rule.variables`. |
| `rule.irrelevant()` | Returns the variables that it doesn't use, all of which can be ignored together. |
| `rule.is_shortest` | True if the search showed that no rule of this form, made of the same variables, has fewer terms, or as many terms and fewer variables in them. |

`form` is `:or_of_ands`, which is the default, or `:and_of_ors`.

An `effort` that you give is used as given. If you give none, it's 1,000 times the size of your
input, and at least `default_effort`, which is 100,000,000. A table's size is its cells before the
bar that aren't dashes. A formula's is the names written in it and in `dont_care`, with repeats.

**Formulas** have names, `true`, `false`, parentheses up to 500 deep, and these operators, from the
tightest: `not` or `!`; `==` and `!=`; `and` or `&&`; `or` or `||`; and `->` for "implies". A name
is a word such as `user.is_admin`, a comparison such as `age > 18`, or any text in backticks, such
as `` `first order` ``. `null` is a keyword too.

**Tables** have a line for the heading and one for each row, with 1, 0, yes, no, true or false in
each cell. A dash means "either" before the bar, and "doesn't matter" after it. Rows may overlap,
and their order makes no difference. A case that one row gives as true or false matters, even if
another row has a dash for it. A table is refused if it gives a case as both true and false, or
leaves one out and has no `else` row. The error shows such a case. For a table of everything that
was ever observed, end with `else | -`.

In a table's text, a row whose cells are all dashes, the result's too, is a `ParseError` wherever it
stands, since `- - - | -` could be meant as an underline. Remove the line, or end the table with
`else | -`. A `Table` that you build may have such a row.

## Comparisons
```stet
import local/shortrule

fn main() {
  tangled = "age >= 18 and age >= 65 or age >= 18 and member or age < 18 and member"
  rule = shortrule.simplify_formula(shortrule.parse_formula(tangled))
  Console.print("{rule}")  // age >= 65 or member

  var values = Map<Text, shortrule.Value>(), answers = Map<Text, Bool>()
  values["age"] = :number(shortrule.parse_number("64.5"))
  answers["member"] = false
  Console.print("{rule.holds_for(values, answers)}")  // false
}
```

A comparison is a subject, an operator and a constant, in that order. A subject is a name that needs
no backticks.

| Constant | Operators | How it's written |
|-|-|-|
| A number | `<`, `<=`, `>`, `>=`, `==`, `!=` | An optional minus, digits, and optionally a point and more digits. Numbers of any length are compared exactly, and `3.0` equals `3`. |
| A text | `==`, `!=` | On one line in double quotes, inside which two stand for one. Case matters. |
| Null | `==`, `!=` | `null` |

Each comparison is one variable. It stands wherever a name can, also in a table's heading, so it
binds tighter than `not`. Its name is as written, but with one space on each side of the operator.
Any name whose whole text reads as a comparison is one too, even in backticks or built by a program.
It keeps its spelling, and prints in backticks unless it reads back as the same name. `a == b`
compares two yes-or-no variables, and a subject's name standing alone is an unrelated one.

A subject holds one value, of any kind that it's compared with among the rule's variables: any
number, any text, or null. If it's only compared with null, it can hold anything. Where the value
and the constant differ in kind, `!=` is true and every other operator is false. Different subjects
are unrelated. **Numbers aren't taken to be whole,** so `n > 3 and n < 4` can be true, and
`age > 17` isn't the same as `age >= 18`.

A combination of answers that no values can give isn't a case at all, here or anywhere else in this
file. It never matters, a table needn't list it, rows may disagree about it, and `else` doesn't
reach it. A rule's variables only include comparisons that you wrote.

**A negated comparison prints with the opposite operator,** so `not (age >= 65)` prints as
`age < 65`. The opposites are `<` and `>=`, `>` and `<=`, and `==` and `!=`. The subject and the
constant stay as you spelled them. Only the text changes, and the opposite doesn't become one of the
rule's variables. The `not` stays:
- If the name prints in backticks.
- If the opposite, spelled just that way, is listed as irrelevant.
- If the subject can be null or a text, and the operator is `<`, `<=`, `>` or `>=`. For a null
  `age`, `not (age < 18)` is true but `age >= 18` is false, so `not (age < 18) or age == null`
  prints as `not (age < 18)`. The opposite is still printed if each such value is settled by another
  comparison in the term, or by one other term that negates no such comparison itself. So you get
  `age != null and age >= 18`, and `age == null or (age >= 18 and member)`.

The text gives the rule's answer for any values that the subjects can hold, even in a case that
doesn't matter.

`holds_for` takes a `:number(n)`, `:text(t)` or `:null` for each subject in `values`, and a Bool for
each plain variable in `answers`. You may leave out whatever the rule's terms don't use, and names
that it doesn't know are ignored. It fails with `:missing_value(subject)` or `:missing_answer(name)`
if the terms use one that's missing, and with `:wrong_kind(subject)` if any subject is given a value
that it can't hold. The error is for the first of those in the order of `rule.variables`.

## Traps when you paste from code and back
The package reads its own small language, and that doesn't always mean what yours does.

**A name, `true` or `false` after `==` is a yes-or-no value, and not a constant to compare with.**
- `status == ACTIVE` compares two yes-or-no variables, and gives
  `(not status and not ACTIVE) or (status and ACTIVE)`. Write `status == "ACTIVE"`.
- Python's `x == None` is read in the same way. Write `x == null`.
- `flag == false` becomes `not flag`, which in JavaScript or Python is also true for a null. If
  `flag` can be null, write `flag == "false"`, and take the quotes off when you paste the rule back.

**A null check can be dropped, or stop guarding what follows it.** Check each one by hand before you
paste a rule back.
- `age != null and age < 18` gives `age < 18`, since here that's already false for a null. For a
  null it's true in JavaScript, and an error in Python.
- As an and-of-ors, `user != null and user.age > 18 or guest` gives
  `(user != null or guest) and (user.age > 18 or guest)`. That reads `user.age` for a guest whose
  `user` is null.

**Simplifying a printed rule again can forget that a subject may be null.**
`not (age < 18) or age == null` gives `not (age < 18)`, which is true for a null. That text no longer
mentions null, so a second call gives `age >= 18`, which is false for one. Start from the original,
or mention the null again with the `dont_care` formula `age == null and false`.

**A version is read as a decimal.** `v >= 1.10 and v >= 1.9` gives `v >= 1.9`, which lets version
1.9 in. Give every minor version the same number of digits, as in `1.09`.

**A row that no values can give is dropped without a word.** This table's columns were swapped by
mistake, and nobody is at least 65 but under 18, so it gives `false`.

```
age >= 65  age >= 18 | r
1          0         | 1
else                 | 0
```

**A rule can rest on a variable that's only in `dont_care`.** `a and b`, with the `dont_care` formula
`c != (a and b)`, gives `c`, and lists `a` and `b` as irrelevant. So only name variables there that
your code can read.

## How short, and how fast
The package merges cases into the broadest valid terms, takes the essential ones, and searches for
the cheapest set that covers the rest. Each stage stops after about `effort` steps, and
`default_effort` takes a fraction of a second. If one is cut short, the rule is still right and has nothing to
spare, but `is_shortest` may be false. Such a rule can be far from the shortest, and more effort may
find a shorter one.

If the input is already a list of terms in the form that you ask for, the rule is never longer, at
any effort. It has fewer terms, or as many terms and no more variables in them. For an or-of-ands,
these inputs count:
- A formula that's an or of ands of names and negated names, however parentheses group them. One
  term alone counts, as does a term of one name.
- A table's rows that give true, unless its `else` gives true. Each is a term of its cells that
  aren't dashes.

For an and-of-ors, swap "and" with "or", and true with false.

| Input | Time in one trial | Known to be shortest |
|-|-|-|
| A random table of 8 variables | 2 ms | yes |
| A random table of 12 variables | 0.2 s | no |
| A random table of 16 variables (65,536 rows) | 5 s | no |
| A random table of 20 variables (a million rows) | 155 s, and 7.8 GB | no |
| The same, with `effort: default_effort` | 23 s, and 3.6 GB | no |
| 2,000 rows of 100 variables, which follow a rule of three terms | 0.8 s | no, though it finds that rule |
| 20,000 such rows | 10 s, and 1.6 GB | no, though it finds that rule |
| 50 role columns and then 50 resource columns, with a row for each of 50 pairs | 5 ms | yes |
| An or of 500 pairs (1,000 variables) | 0.3 s | yes |
| An or of 2,000 pairs | 5 s, and 1.8 GB | no, though it finds that rule |
| An or of 100 bands of one number, or of 200 codes | 0.2 s | the codes are |
| An or of 2,000 codes of one subject | 10 s, and 1 GB | no, though it finds that rule |
| An if-else chain of 40 branches, or of 300 | 0.4 s, or 1 s | no, though it finds the shortest |
| A switch of 200 cases on one subject, as an and-of-ors | 1 s | no |
| An or of 200 map areas, each a range of `x` and a range of `y` | 2 s | no, though it finds that rule |
| The same, as an and-of-ors (600 terms) | 5 s | no |
| An or of 400 such areas | 9 s, and 1 GB | no, though it finds that rule |

`effort` only limits the search, so run untrusted input under limits of your own.
- The answer can be huge. "An odd number of these 30" needs 2^29 terms.
- Cases are kept in a decision diagram, which is only small if variables that belong together are
  near each other in it. Two orders take turns until one has built it: yours, and one that brings
  together the variables of each row or part of a formula, starting with small ones whose variables
  are rare. If a subject has several comparisons, a third order keeps those together, and sorts
  them by number if more than 32 are limits such as `x < 5`. Your own order is still the one in
  `variables`, `holds` and errors.
- So an input can still be slow if each of its variables belongs with several others, in a web that
  no order untangles. A table in which each of 30 yes-or-no roles has 4 of 30 resources, chosen at
  random, takes over 15 s and gigabytes.
- **Comparisons of one subject tie their terms together, even if none is written twice,** since the
  answer to one can settle another. So limits that are spread over many subjects make such a web. An
  or of 40 terms, each with limits on three of 20 subjects, takes 17 s and 3.3 GB, and under 0.1 s
  with plain names in place of its comparisons. Term i, from 0 to 39, is `s{i % 20} > {i} and
  s{(3 * i + i / 20 + 5) % 20} < {100 - i} and s{(7 * i + 3 * (i / 20) + 11) % 20} > {50 + i}`.
- Checking a rule can take a pass over that diagram for each of its literals, so with thousands of
  variables, time and memory can grow with the square of their number. So can the work of finding
  which answers to comparisons are possible. With hundreds of ranges on two or more subjects, time
  can grow with the cube, above all in the form that they weren't written in. 400 areas as an
  and-of-ors take over 25 s and gigabytes.
- Each variable takes stack space, and so does each level of a `Formula` that you build yourself. A
  native program handles 100,000 of either, but 200,000 variables or a million levels can panic.

## What's proved
For every `Formula` and `Table`, in both forms and with any effort, if the call comes to an end
without a panic:
- The rule agrees with the input in every case that matters, and `holds` gives the rule's answer.
- Dropping any term, or any variable from a term, changes a case that matters.
- A combination of answers is left out as impossible exactly when no values that the subjects can
  hold give it. Such a combination never keeps a term or a variable, gets a table refused or shows
  in a refusal.
- `holds_for` gives the rule's answer for your values, and those that you leave out couldn't change
  it. It fails exactly when a value that the terms use is missing or a subject can't hold its value.
  The error is for the first of those.
- A table is refused exactly when it gives a case as both true and false, leaves one out with no
  `else`, repeats a name or has a row of the wrong width. The name, rows or case in the error really
  have that problem.
- `irrelevant` lists exactly the variables that no term uses, and those never affect the rule's
  answer.
- If `is_shortest` is true, no right rule of that form, made of the same variables, has fewer terms,
  or as many terms and fewer variables in them. A comparison that you didn't write may still be
  shorter, as `age >= 18` is for `age == 18 or age > 18`.
- If the input is already a list of terms in the requested form, the rule is no longer than that
  list. A name that's repeated within a term counts each time.
- `variables` is a table's columns. For a formula it's just the names in `formula` and then in
  `dont_care`, each of them once, in order of first appearance.
- A rule's terms come shortest first, and each literal's `variable` is a position in `variables`.
  `holds` doesn't panic if it's given a value for each of those.

The proofs have these limits:
- They say nothing about the text that's read or printed. They're about `rule.terms`, and the
  printed rule can have a comparison to spare, such as the first in `age != null and age >= 18`.
- They only cover the kinds of value that you compare a subject with, so `age < 18 or age >= 18`
  gives `true`. If `age` can be null, compare it with `null` somewhere in your input.
- They take as given which comparison a name reads as, and what it answers for a value. Your own
  language may answer differently. Here `age < 18` is false for a null, so
  `age != null and age < 18` loses its null check.
- They rely on the claims of Stet's own libraries.

These are only tested:
- What text means. Drawn formulas, in every spelling and with tokens out of place, are compared with
  a separate, slow reading of the operators above. Drawn tables are written out and read back, and
  rows with words lost, repeated or moved are compared with a reading of each line by itself.
  Lines of dashes and other strokes are put into drawn tables, and mustn't change them. Errors'
  places and messages rest on examples.
- Which comparison a name reads as, and what it answers for a value, including how numbers are
  ordered and which values are of one kind. Those rest on examples, on drawn numbers, and on drawn
  formulas and tables that are compared with a slow model, which tries a grid of values.
- Printing. Drawn rules and names are read back, and errors rest on examples. The text of drawn
  rules with comparisons is tried on the grid of values, and its operators are compared with the
  slow model's, also where a null or a text is settled. Large rules with nulls and texts have to
  print in less time than it took to find them.
- That the search finishes, so that `is_shortest` is ever true. It does on every table of three
  variables, random ones of five and six, and formulas of fifteen in three parts, all of which are
  also compared with an exhaustive search.
- How much shorter than its input a rule is when `is_shortest` is false, on a few large inputs. With
  no effort given, the rules behind tables of up to 20,000 observations are found.
- The effort for a call that gives none, on examples, and that a repeated call gives the same rule,
  on drawn formulas. The package reads no clock and draws no random numbers.
- That a refusal shows the first bad case, and that the diagram's order doesn't change which that
  is, on drawn tables.
- Time and memory. Drawn inputs limit the steps that it takes to combine two sets of cases, to merge
  cases within an effort, and to check a rule. Drawn terms over shuffled variables, if-else chains,
  switches and lists of areas have to finish within a test's time limit.
- That the other calls end and don't panic. Indexes and sums that aren't proved safe are checked at
  run time.

`holds` checks on every call that it has the right number of values, and panics if it doesn't.

## Where things are
shortrule.stet is the interface, and has the claims about its calls. search/ proposes terms, and
proves that a search which finishes has overlooked nothing shorter. core/tighten.stet then makes
those terms right, and gets any that are missing from search/seed.stet or search/fallback.stet.
core/subjects.stet finds the possible cases, and core/asking.stet turns real values into a case.
search/ordering.stet chooses the diagram's order, and syntax/ reads and writes text. Lemmas are in
core/proofs/ and search/proofs/.
