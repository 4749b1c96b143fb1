# Notes

## Open questions
None.

## Rules that must always hold
A combination of answers that no values can give isn't a case, in any of these. So I never have to
say that it doesn't matter: it never keeps a term or a variable in my rule, or gets my table refused.
1. For any values that my subjects can hold, my rule gives the same answer as my formula or table,
   unless I said that the case doesn't matter. So does its printed text, which can be read as a
   formula.
2. I can't drop a term from my rule, or a variable from one of its terms, without changing a case
   that matters.
3. If I give a case as both true and false, I'm refused and shown such a case. A table that's well
   formed, complete and free of contradictions is never refused.
4. A variable that's listed as irrelevant never affects my rule, and every variable that the rule
   doesn't use is listed.
5. If I'm told that my rule is the shortest, no rule of that form and those variables is shorter.
6. My rule's variables are my table's columns, or the names in my formulas, once each and in order
   of first appearance. A comparison is one name.
7. My rule's terms come shortest first.
8. The text of my formula or table means what README.md says, or else it's refused, as a row of
   nothing but dashes is.
9. If my input is already a list of terms in the form that I ask for, my rule is never longer than
   it.
10. The same input and effort always give the same rule, also when I give no effort.
11. Asking with real values fails, without a panic, just when a value that the terms use is missing
    or a subject is given one that it can't hold. The error names the first such subject or variable.
12. A negated comparison prints with the opposite operator, unless it prints in backticks, that
    opposite is listed as irrelevant, or a null or a text could change the answer. It keeps its `not`
    even where that case doesn't matter, or where only several terms together settle it.

## Other rules that a user would notice
- If no case matters, an or-of-ands is `false` and an and-of-ors is `true`, since those have no terms.
- Keywords are read in any case, so `TRUE` is a constant. Names are case-sensitive, so `a == NULL`
  and `a == null` are two variables, which always have the same answer.
- A name outside backticks starts with a letter or `_`. One with a combining mark, as most Hindi
  words have, needs backticks. Inside them, two stand for one.
- A name with spaces around a comparison, such as `` ` age > 18 ` ``, is a comparison. One with
  parentheses around it isn't.
- In the order of errors, a subject comes at its first comparison, even if the terms only use a
  later one.
- A subject is never in backticks of its own, so `` `age` > 18 `` is refused.
- A number can't run into a word, so `n > 1and a` is refused. `007` equals `7`, and `-0` equals `0`.
- A text in a comparison has neither an LF nor a CR. Texts are equal if their bytes are.
- A comparison is read first, so `a == n == 1` is `a == (n == 1)`. In a formula it may have line
  breaks around its operator, but not in a table's heading.
- `a == b == c` is refused, since languages disagree about it. `a -> b -> c` is `a -> (b -> c)`.
- In a table's text, `#` starts a comment, the result's column needs a name, and `else` comes last.
- A table's lines end with LF or CR LF. Digits and dashes need no spaces between them, so `10` is
  two cells.
- A line with only dashes and one bar gets the error for a row of dashes, at its first character that
  isn't a space. That's so however many dashes it has, and also above the heading or below `else`.
  In a table with no variables, `| -` is such a row.
- A refusal shows the first possible bad case that a full table would list, counting up from all
  zeros. Its message has each comparison in parentheses, as in `[(age >= 18)=1 member=0]`.
- A `TableError` holds rows' positions from 0, and its message counts them from 1.
