// Splits a deal file into its lines, each of the form `KEYWORD: WORDS` or `KEYWORD NAME: WORDS`.

// `takes` is what stands between the keyword and the colon.
pub table Keyword   | takes: Heading | may_repeat: Bool {
  suit              | :name          | false
  hand              | :name          | false
  sides             | :nothing       | false
  trump             | :nothing       | false
  follow            | :nothing       | false
  void              | :nothing       | false
  beat              | :nothing       | false
  lead              | :nothing       | false
  play              | :nothing       | true
  points            | :number        | true
  trick_points      | :nothing       | false
  last_trick_points | :nothing       | false
}

pub type Heading = nothing | name | number

// A file spells a case such as any_card as any-card.
pub fn spelled(case_name: Str) -> Text { case_name.replace("_", "-") }

// The name is empty unless the keyword takes one, or a number.
pub data Line { number: Int, keyword: Keyword, name: Text, words: List<Text> }

// What's wrong with a deal file, and on which line, unless it's the file as a whole.
pub data Invalid { line: Int?, message: Text }

pub fn Line.invalid(self, message: Str) -> Invalid { Invalid { line: @number, message } }

pub fn Line.only_word(self) -> Str {
  [word] = @words else fail @invalid("{spelled(@keyword.name)} takes one word")
  word
}

// Fails if a name has one of some marks. `owner` says what it would name, such as "card".
pub fn Line.check_name(self, name: Str, owner: Str, marks: Str) {
  mark = name.chars.first_where(c => marks.chars.has(c)) else return
  fail @invalid("{name} can't be a {owner}'s name, as it contains {mark}")
}

// Leaves out comments and blank lines.
pub fn parse(text: Str) -> List<Line> {
  plain = with_plain_spaces(text.trim_prefix("\u{feff}"))
  var lines = List<Line>(), first_given = Map<(Keyword, Text), Int>()
  for index, whole in plain.lines() {
    // An editor may show what follows such a break as a line, so a comment mustn't swallow it.
    if whole.trim().char_list().any(is_other_line_break) {
      fail Invalid { line: index + 1, message: "there's a line break that isn't LF or CR LF" }
    }

    content = without_comment(whole)
    if content.is_blank() { continue }
    line = parse_line(index + 1, content)
    first = first_given.get_or_insert((line.keyword, line.name), line.number)
    if first != line.number and not line.keyword.may_repeat {
      fail line.invalid("this was already given on line {first}")
    }

    lines.push(line)
  }

  lines
}

// Text that's pasted from a web page often has other spaces, which look just like plain ones.
fn with_plain_spaces(text: Str) -> Text {
  var plain = ""
  for c in text.chars {
    plain.push_char(if is_other_space(c) { ' ' } else { c })
  }

  plain
}

fn is_other_space(c: Char) -> Bool {
  c is '\u{a0}' | '\u{1680}' | '\u{2000}'..='\u{200a}' | '\u{202f}' | '\u{205f}' | '\u{3000}'
}

// A # starts a comment at the start of a line, after white space, or straight after the line's
// first colon. Anywhere else it's part of its word.
fn without_comment(line: Str) -> Str {
  // Invisible characters, such as a pasted file's byte-order mark, don't move a line's start.
  if line.cut('#').0.is_blank() { return "" }
  var size = 0, is_between_words = true, has_colon = false
  for c in line.chars {
    if c == '#' and is_between_words { break }
    is_between_words = c.is_space() or (c == ':' and not has_colon)
    has_colon |= c == ':'
    size += c.utf8_size()
  }

  line[..size]
}

fn is_other_line_break(c: Char) -> Bool {
  c is '\r' | '\u{b}' | '\u{c}' | '\u{85}' | '\u{2028}' | '\u{2029}'
}

fn parse_line(number: Int, content: Str) -> Line {
  // Names are printed in the report, so they mustn't be able to control a terminal.
  if content.char_list().any(c => c != '\t' and c.is_unsafe_to_print()) {
    fail Invalid { line: number, message: "there's a control character" }
  }

  (head, rest) = content.cut(':')
  heading = head.words().list()
  (some(first), some(body)) = (heading.first(), rest) else fail Invalid {
    line: number,
    message: "expected a keyword and a colon, as in `trump: hearts`",
  }

  keyword = Keyword.all.first_where(it => spelled(it.name) == first) else {
    known = Keyword.all.map(it => spelled(it.name)).join(", ")
    fail Invalid { line: number, message: "{first} isn't one of the keywords: {known}" }
  }

  // Several words in place of a number are kept, so that they're named when it's refused.
  (fits, form) = match keyword.takes {
    :nothing => (heading.size == 1, "`{first}:`")
    :name => (heading.size == 2, "`{first} NAME:`, with a one-word name")
    :number => (heading.size >= 2, "`{first} N:`, with a number")
  }

  if not fits { fail Invalid { line: number, message: "expected {form}" } }
  name = heading[1..].join(" ")
  Line { number, keyword, name, words: body.words().map(word => copy word) }
}
