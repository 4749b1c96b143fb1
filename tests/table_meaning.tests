// Writes drawn tables out in every spelling that README.md allows, and reads them back.

import random { Rng }
import shortrule { Cell, Outcome, Row, Table }
import ./shorthands { pick }

// Each name, and a way to write it. Some would mean something else in a row.
const columns: List<(Text, Text)> = [
  ("armed", "armed"),
  ("no", "no"),
  ("else", "else"),
  ("true", "`true`"),
  ("a | b # `c`", "`a | b # ``c```"),
]

const for_yes: List<Text> = ["1", "yes", "true", "YES", "True"]
const for_no: List<Text> = ["0", "no", "false", "No", "FALSE"]
const gaps: List<Text> = [" ", "   ", "\t"]
const line_ends: List<Text> = ["\n", "\r\n", "\n\n", " # 1 0 | 1\n", "#`\n# else | 0\n"]

fn cell_word(edit rng: Rng, cell: Cell) -> Text {
  match cell {
    :yes => pick(edit rng, for_yes)
    :no => pick(edit rng, for_no)
    :either => "-"
  }
}

fn outcome_word(edit rng: Rng, outcome: Outcome) -> Text {
  match outcome {
    :yes => pick(edit rng, for_yes)
    :no => pick(edit rng, for_no)
    :dont_care => "-"
  }
}

// Returns a table, and the words on each line of its text.
fn random_table(edit rng: Rng) -> (Table, List<List<Text>>) {
  var chosen = copy columns
  rng.shuffle(edit chosen)
  chosen.truncate(rng.below(columns.size + 1))

  var source = Table { variables: chosen.map(column => column.0), rows: [] }
  var lines: List<List<Text>> = [chosen.map(column => column.1) + ["|", "result"]]
  for _ in 0..rng.below(8) {
    cells = chosen.map(_ => pick(edit rng, Cell.all))
    outcome = pick(edit rng, Outcome.all)
    lines.push(
      cells.map(cell => cell_word(edit rng, cell)) + ["|", outcome_word(edit rng, outcome)]
    )
    source.rows.push(Row { cells, outcome })
  }

  if rng.below(4) > 0 {
    otherwise = pick(edit rng, Outcome.all)
    lines.push([pick(edit rng, ["else", "ELSE"]), "|", outcome_word(edit rng, otherwise)])
    source.otherwise = otherwise
  }

  (source, lines)
}

fn text_of(edit rng: Rng, lines: [List<Text>]) -> Text {
  var text = ""
  for at, words in lines {
    text.add(words.join(pick(edit rng, gaps)))
    if at + 1 < lines.size or rng.below(2) == 0 { text.add(pick(edit rng, line_ends)) }
  }

  text
}

fn is_all_dashes(words: [Text]) -> Bool { words.all(word => word == "-" or word == "|") }

test "a table's text reads as the table that was written, unless a row is all dashes" (seed: u32) {
  var rng = random.new(seed)
  for _ in 0..20 {
    (source, lines) = random_table(edit rng)
    read = shortrule.parse_table(text_of(edit rng, lines)) catch _ { none }
    expect read == if lines.any(words => is_all_dashes(words)) { none } else { source }
  }
}

test "a line that's only drawn for its looks never changes what a table says" (seed: u32) {
  var rng = random.new(seed)
  for _ in 0..50 {
    (source, lines) = random_table(edit rng)
    stroke = pick(edit rng, ["-", "-", "--", "=", "_", ":-:", " "])
    strokes = List.filled(pick(edit rng, [source.variables.size, rng.below(8)]), Text(stroke))
    bar = pick(edit rng, ["|", "|", "+", " "])
    var decorated = copy lines
    decorated.insert(1 + rng.below(lines.size), strokes + [bar, stroke])
    read = shortrule.parse_table(text_of(edit rng, decorated)) catch _ { continue }
    expect read == source
  }
}

test "a row with any one word lost or repeated is refused" (seed: u32) {
  var rng = random.new(seed)
  lines = random_table(edit rng).1.filter(words => not is_all_dashes(words))
  for line in 1..lines.size {
    for at, word in lines[line] {
      var longer = copy lines, shorter = copy lines
      longer[line].insert(at, word)
      _ = shorter[line].remove(at)
      expect shortrule.parse_table(text_of(edit rng, longer)) fails _

      // In a table with no variables, a bar and a result are a whole row.
      if shorter[line].size == 2 and shorter[line][0] == "|" and lines[0].size == 2 { continue }
      expect shortrule.parse_table(text_of(edit rng, shorter)) fails _
    }
  }
}

fn cell_of(word: Str) -> Cell? {
  if word == "-" { return :either }
  if for_yes.has(word) { return :yes }
  if for_no.has(word) { :no } else { none }
}

table outcome_of(cell: Cell) -> Outcome {
  :no     => :no
  :yes    => :yes
  :either => :dont_care
}

// Reads each line by itself, as a person would. Returns none if one of them isn't a row.
fn table_of(variables: [Text], lines: [List<Text>]) -> Table? {
  var source = Table { variables, rows: [] }
  for words in lines.filter(each => not each.is_empty()) {
    if source.otherwise is not none or words.size < 2 or words[words.size - 2] != "|" {
      return none
    }

    if is_all_dashes(words) { return none }
    outcome = outcome_of(try cell_of(words[words.size - 1]))
    before_bar = words[..words.size - 2]
    if before_bar is [word] and word.equals_no_case_ascii("else") {
      source.otherwise = outcome
      continue
    }

    cells = before_bar.filter_map(word => cell_of(word))
    if cells.size != before_bar.size or cells.size != variables.size { return none }
    source.rows.push(Row { cells, outcome })
  }

  source
}

test "rows with any slips mean what each line says, or are refused" (seed: u32) {
  var rng = random.new(seed)
  for _ in 0..50 {
    (source, lines) = random_table(edit rng)
    var rows = copy lines[1..]
    for _ in 0..rng.below(4) {
      if rows.is_empty() { break }
      line = rng.below(rows.size)
      if rows[line].is_empty() { continue }
      at = rng.below(rows[line].size)
      word = if rng.below(4) == 0 { rows[line][at] } else { rows[line].remove(at) }
      if rng.below(4) == 0 { continue }
      edit near = rows[(line + rng.below(3) - 1).clamp(0, rows.size - 1)]
      near.insert(pick(edit rng, [0, near.size, rng.below(near.size + 1)]), word)
    }

    text = text_of(edit rng, lines[..1] + rows)
    read = shortrule.parse_table(text) catch _ { none }
    expect read == table_of(source.variables, rows)
  }
}
