import scan { ParseError }

// Returns the place and the message of a parser's error, or "none" if it reads the text.
pub fn problem_with<T>(parse: fn(Str) -> T fails ParseError, text: Str) -> Text {
  _ = parse(text) catch e { return "{e.line}:{e.column} {e.message}" }
  "none"
}
