// The words, numbers and errors that programs, tests and excuses have in common.
import scan

pub data SyntaxError { line: Int, message: Text }

const digits = ascii_set("0123456789")
const name_bytes = ascii_set_where(c => c is 'a'..='z' | 'A'..='Z' | '0'..='9' | '_')
const plain_bytes = ascii_set_where(c => c is ' '..='~' | '\t')
const spaces_around_cr = ascii_set(" \t\r\u{c}")

// One line of a file, which is consumed from left to right.
pub type Line { pub readonly number: Int, scanner: scan.Scanner }

// Calls `handle` for each line that has more than spaces and a comment, and fails if it leaves
// part of one unread.
pub fn each_line(source: Str, handle: fn(edit Line) fails SyntaxError) {
  for index, text in source.trim_prefix("\u{feff}").lines() {
    var line = Line { number: index + 1, scanner: scan.new(text, scan.Comments { line: "#" }) }

    // An editor may show this as two lines, and a comment on the first would hide the second.
    if break_inside(text) is some(name) {
      fail line.error("a line has to end with LF or CR LF, not {name}")
    }

    if line.is_finished() { continue }
    handle(edit line)
    line.finish()
  }
}

// Names a line break that has more than whitespace on both sides of it, if there is one.
fn break_inside(text: Str) -> Text? {
  // Most lines are ruled out without being decoded.
  if text.bytes.skip(0, plain_bytes) == text.size { return none }
  if has_cr_inside(text) { return "CR alone" }
  rare_break_inside(text).map(found => "U+{Int(found).hex(4).upper_ascii()}")
}

// Around a CR, the only rare break that counts as whitespace is a form feed. So a comment can't end
// with a CR and then U+2028, though `rare_break_inside` would take both for whitespace.
fn has_cr_inside(text: Str) -> Bool { text.trim_chars(spaces_around_cr).has('\r') }

// Returns the first of the five rare breaks that's inside the line. Around one of them, all five
// count as whitespace, so a comment may end with several.
fn rare_break_inside(text: Str) -> Char? {
  var has_begun = false, first_break: Char? = none
  for c in text.chars {
    match c {
      ' ' | '\t' | '\r' => {}
      '\u{b}' | '\u{c}' | '\u{85}' | '\u{2028}' | '\u{2029}' => {
        if has_begun { first_break = first_break else c }
      }
      else => {
        if first_break is not none { return first_break }
        has_begun = true
      }
    }
  }

  none
}

// The source has a line with this number, counted from 1, and this is its text without its comment.
pub spec fn is_line(source: Str, number: Int, text: Str) -> Bool {
  source.trim_prefix("\u{feff}").lines().get(number - 1) is some(line)
    and text == line.cut('#').0.trim()
}

pub fn Line.error(self, message: Str) -> SyntaxError { SyntaxError { line: @number, message } }

// Returns the whole line, without its indentation and its comment.
pub fn Line.text(self) -> Text { @scanner.text.cut('#').0.trim() }

pub fn Line.is_finished(edit self) -> Bool { @scanner.skip_to_token() is none }

pub fn Line.finish(edit self) {
  if not @is_finished() { fail @error("expected the end of the line") }
}

pub fn Line.eat(edit self, symbol: Str) -> Bool { @scanner.eat_token(symbol) }

pub fn Line.eat_keyword(edit self, keyword: Str) -> Bool {
  @scanner.eat_keyword(keyword, name_bytes)
}

pub fn Line.skip(edit self, symbol: Str) {
  if not @eat(symbol) { fail @error("expected '{symbol}'") }
}

pub fn Line.is_at_integer(edit self) -> Bool {
  @scanner.skip_to_token() is some(byte) and (byte == '-' or byte.is_digit())
}

pub fn Line.integer(edit self) -> Int {
  _ = @scanner.skip_to_token()
  start = @scanner.offset()
  _ = @scanner.eat("-")
  word = @scanner.eat_while(name_bytes)
  if word.is_empty() or word.skip(0, digits) < word.size { fail @error("expected a number") }
  @scanner.text_since(start).to_int() else fail @error("the number doesn't fit in 64 bits")
}

pub fn Line.name(edit self) -> Text {
  name = @scanner.eat_word(name_bytes)
  if name.is_empty() or name[0].is_digit() { fail @error("expected a name") }
  if name is "global" | "routine" | "entry" | "end" | "if" | "goto" | "return" {
    fail @error("'{name}' can't be a name")
  }

  name
}

pub fn Line.quoted(edit self) -> Text {
  @skip("\"")
  text = @scanner.eat_until('"')
  @skip("\"")
  text
}

// Reads all that's left before the comment.
pub fn Line.rest(edit self) -> Text { @scanner.eat_until('#').trim() }

// Reads the rest of a list such as `(a, b)`, whose opening parenthesis has been consumed.
pub fn Line.items<T>(edit self, item: fn(edit Line) -> T fails SyntaxError) -> List<T> {
  var items = List<T>()
  while not @eat(")") {
    if not items.is_empty() and not @eat(",") { fail @error("expected ',' or ')'") }
    items.push(item(edit self))
  }

  items
}
