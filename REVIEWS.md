# Reviews

## 2027-01-07, of 9fc584d
I found no wrong answer and no panic. I found two bugs, both of time.

I called the package from a separate, built program:
- 10,000 drawn formulas and tables, with numbers, texts and nulls, in both forms and at three
  efforts. At 178,000 sets of values, the printed text and `holds_for` agreed with a separate model.
- About 90 odd texts: keywords as names, quotes, `#` and `|` in texts, other languages' operators,
  line ends, empty input, 500 parentheses and a number of 100,000 digits.
- About 250 larger inputs, such as if-else chains, firewalls, decision trees, permissions, ranges,
  observations and a table of 100,000 columns. I changed one thing at a time to compare times.

Times are from one trial each, with up to four running at once on four cores. In the inputs below,
`{…}` is a number to work out, `%` is the remainder, and `/` rounds down.

### Bugs
**1. A short list of ranges or limits takes minutes and gigabytes.**
- Input: an or of 200 map areas, for i from 0 to 199, with a = 7919 * i % 10007 and
  b = 31 * i * i % 10007. Each is `x >= {a} and x < {a + 50} and y >= {b} and y < {b + 50}`.
  Every other argument has its default.
- Right answer: those 200 terms, in seconds. There are just two subjects and 800 comparisons.
  README.md gives 0.3 s for 1,000 variables and 10 s for 2,000 codes. It warns of a square, and only
  with thousands of variables.
- What it did: it gave the 200 terms after 134 s and 4.5 GB, and took as long at effort 0. 100 areas
  took 7 s and 0.5 GB. I stopped 250 areas at 160 s and 7 GB. With each comparison as a plain name,
  such as `` `(x >= 0)` ``, those 250 take 0.4 s.
- Far shorter formulas are slow too if they have more subjects. README.md's warning about a web may
  be meant to cover these, but a user wouldn't guess so, since no comparison is written twice.
  - An or of 40 terms, for i from 0 to 39, took 42 s and 4.3 GB, and under 0.1 s as plain names.
    Each is `s{i % 20} > {i} and s{(3 * i + i / 20 + 5) % 20} < {100 - i} and
    s{(7 * i + 3 * (i / 20) + 11) % 20} > {50 + i}`.
  - A drawn decision tree of depth 8, with 255 limits on 30 subjects, passed 5 GB at 55 s, and I
    stopped it. As plain names it takes 0.6 s.

**2. Printing a large rule takes minutes if a subject can be null.**
- Input: `not (age < 18) and member or a0 and b0 or a1 and b1 or … or a16 and b16`, with `dont_care`
  `age == null`, as an and-of-ors. Then print the rule.
- Right answer: its 262,144 terms, printed in about a second. Without the `dont_care`, that many
  terms are found in 12 s and printed in 0.45 s. The project supports rules this large, and
  slow/many_terms.stet checks that finding one takes time in proportion to its size.
- What it did: I stopped it at 400 s. With 16 pairs, the rule was found in 4 s and printed in 68 s.
  With 15 pairs printing took 16 s, and with 13 it took 0.9 s.

### For the owner to decide
These all follow README.md, but could hurt a user, above all one who pastes the rule into code.
1. **A named constant is silently read as a yes-or-no variable.**
   `status == ACTIVE or status == PENDING` gives
   `(not status and not ACTIVE) or (status and PENDING) or (ACTIVE and not PENDING)`, and Python's
   `x == None` gives `(not x and not None) or (x and None)`. Both are wrong for what the user meant.
2. **A null check can be dropped, or stop guarding.** `age != null and age < 18` gives `age < 18`,
   and lists the check as irrelevant. For a null, that's true in JavaScript and an error in Python.
   As an and-of-ors, `user != null and user.age > 18 or guest` gives
   `(user != null or guest) and (user.age > 18 or guest)`, which reads `user.age` for a guest whose
   `user` is null.
3. **A printed rule can forget that its subject may be null.** `not (age < 18) or age == null` prints
   `not (age < 18)`, and is true for a null. Simplify that text again, and it prints `age >= 18`,
   which is false for a null. The second rule's `holds_for` refuses a null.
4. **The printed text can have a comparison to spare,** which SPEC.md rules out for the result.
   `age != null and not (age < 18)` prints `age != null and age >= 18`, with `is_shortest` true, though
   `age >= 18` alone says the same. The ticket asks that the terms stay as they were.
5. **`is_shortest` only considers the comparisons that were written.** `age == 18 or age > 18` comes
   back unchanged with `is_shortest` true, though `age >= 18` is shorter.

## 2027-01-07, of 6c93ba2
I found no wrong answer and no panic. I found two more bugs of time, which may be one. I didn't
retry those above, and the code hasn't changed since.

I added the package to a separate program as README.md says, built it, and tried:
- About 200 larger inputs, such as if-else chains, switches, tiers, multiplexers, one-hot roles, noisy
  observations and a table of a million repeated rows. I changed the order of operands, the
  negations, the form and the effort, from 0 to the largest.
- 200 formulas that disguise a known rule of up to 30 terms, at four efforts. The printed text agreed
  with the input on 500 drawn cases each. With no effort given, none had more terms than that rule.
- About 80 odd texts, such as underlined headings, a table given twice, stray CRs, a byte order mark,
  dates, versions and backslashes.
- Formulas built by hand, empty or 100,000 levels deep, an and of 100,000 names, eight calls in tasks
  at once, a call under a CPU limit, and `holds_for` with 1,000 comparisons.

Times are from one trial each, with up to four running at once on four cores.

### Bugs
**1. An if-else chain of about 20 branches takes minutes and gigabytes.**
- Input: `not a0 and s0 or not s0 and (not a1 and s1 or not s1 and (… (z)))`, with 21 branches, from
  0 to 20. That's 43 plain variables and no comparisons. Every other argument has its default.
- Right answer: its 22 terms, one for each branch and one for `z`, in about a second. With each
  `not a0 and s0` written as `s0 and not a0`, 25 branches take 0.6 s. README.md's warnings don't fit,
  since the answer is small, there are few variables, and each belongs with its neighbors.
- What it did: it gave the 22 terms after 142 s and 8.3 GB. 18 branches took 0.4 s, 19 took 30 s and
  20 took 65 s. I stopped 25 branches at 9 GB. With `effort: 10_000_000_000`, the 21 take 3 s.
- These are slow too:
  - The chain without the `not` before each `a`, as an and-of-ors. I stopped 20 branches at 45 s.
  - The chain already written as terms, `(not a0 and s0) or (not a1 and s1 and not s0) or …`, with no
    `z`. 20 terms took 32 s, and 23 s at effort 0. As a table of 20 rows and `else | 0`, with the
    columns `a0 s0 a1 s1 …`, it took 25 s.
  - Chains of 40 branches in which a coin decides whether each `a` is negated. I stopped all four
    that I drew at 20 s.

**2. A switch on one subject takes gigabytes as an and-of-ors, and gave no answer.**
- Input: `f0 and kind == 0 or f1 and kind == 1 or … or f84 and kind == 84`, with
  `form: :and_of_ors` and no effort given.
- Right answer: 86 terms, in about a second. With each part written as `kind == 0 and f0`, it gives
  them in 0.6 s. The same formula up to `f79` takes 0.4 s.
- What it did: I stopped it at 43 s and 9 GB, still growing. 90, 95 and 100 parts passed 4 GB too.
  With `effort: 1_000_000_000`, the 85 take 2.5 s. At effort 0, just 20 parts took 25 s and 2.2 GB.

### For the owner to decide
These all follow README.md or NOTES.md, but could hurt a user.
1. **A heading's underline can be read as a row, which says that no unlisted case matters.** The
   table with the lines `a b c | r`, `1 1 1 | 1` and `else | 0` gives `a and b and c`. With
   `- - - | -` under its heading it gives `true`, since the `else` no longer reaches any case. Such a
   line also stops a table with a missing case from being refused. It takes one dash for each column,
   and other underlines are refused.
2. **`flag == false` becomes `not flag`, even if `flag` is also compared with null.**
   `flag == false or flag == null and z` gives `not flag or (flag == null and z)`. Pasted into
   JavaScript or Python, that's true for a null `flag` and a false `z`, where the input was false.
3. **A row that no values can give is dropped without a word,** though it's likely a slip, such as
   swapped columns. The lines `age >= 65  age >= 18 | r`, `1 0 | 1` and `else | 0` give `false`.
4. **A version is read as a decimal.** `v >= 1.10 and v >= 1.9` gives `v >= 1.9`, which lets
   version 1.9 in.
5. **The rule can rest on a variable that's only in `dont_care`.** `a and b`, with `dont_care`
   `c != (a and b)`, gives `c` and lists `a` and `b` as irrelevant. The code may have no `c` to read.
6. **A plain or of 5,000 names takes 19 s and 4.3 GB.** README.md warns of that square, but also says
   that a native program handles 100,000 variables. I stopped an or of 20,000 at 4.5 GB.
