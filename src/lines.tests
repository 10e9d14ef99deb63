import random
import ./deal { refusal }

test "comments, blank lines, tabs and a Windows editor's marks are skipped" {
  expect parse("\u{feff}# A deal\r\n\r\n hand  Zoë :\tAS KS # good cards\r\nplay:") == [
    Line { number: 3, keyword: :hand, name: "Zoë", words: ["AS", "KS"] },
    Line { number: 4, keyword: :play, name: "", words: [] },
  ]
}

test "a line needs a known keyword, and a name only where one belongs" {
  expect refusal(each("trump hearts", ": hearts"))
    == "1: expected a keyword and a colon, as in `trump: hearts`"
  expect refusal("\ntrumps: hearts").starts_with("2: trumps isn't one of the keywords: suit, hand")
  expect refusal(each("hand: AS", "hand Mary Ann: AS"))
    == "1: expected `hand NAME:`, with a one-word name"
  expect refusal("trump suit: hearts") == "1: expected `trump:`"
  expect refusal("hand \u{1b}[2J: AS") == "1: there's a control character"
}

test "only play and points lines may be repeated" {
  expect parse("play: AS\nplay: KS\nhand N: AS\nhand E: KS") succeeds
  expect parse("points 1: AS\npoints 1: KS") succeeds
  expect refusal("lead: N\nlead: E") == "2: this was already given on line 1"
  expect refusal("hand N: AS\n\nhand N: KS") == "3: this was already given on line 1"
}

test "a carriage return after a comment doesn't hide the next line" {
  expect refusal("lead: N\n# Our house rule\rfollow: any-card")
    == "2: there's a line break that isn't LF or CR LF"
}

test "whatever ends a line, the next one is read or the file is refused" {
  // These are all the line breaks that Unicode has.
  ending = each("\n", "\r\n", "\r", "\u{b}", "\u{c}", "\u{85}", "\u{2028}", "\u{2029}")
  before = each("", " ", "#", "# Ours", "play: AS", "play: AS # Ours", "# One # Two")
  found = parse("{before}{ending}follow: any-card\n") catch _ {
    expect not ending.ends_with("\n")
    return
  }

  expect found.last()?.keyword == Keyword.follow
}

test "a # inside a word doesn't drop the rest of its line" {
  expect parse("play: 2S#1 3S 4S 5S")[0].words == ["2S#1", "3S", "4S", "5S"]
  expect parse("suit scale: A G F E D C F# C#")[0].words.last_items(3) == ["C", "F#", "C#"]
}

type Piece = letter | accent | hash | colon | space | tab

table Piece.text(self) -> Str {
  :letter => "a"
  :accent => "é"
  :hash   => "#"
  :colon  => ":"
  :space  => " "
  :tab    => "\t"
}

test "every word is read whole, up to the first that begins with #" (
  in_name: List<Bool>,
  pieces: List<Piece>,
) {
  name = "N" + in_name.map(is_hash => if is_hash { "#" } else { "x" }).join("")
  body = pieces.map(piece => copy piece.text()).join("")
  var words = body.words().map(word => copy word)
  if words.find_where(word => word.starts_with("#")) is some(comment) { words.truncate(comment) }
  expect parse("hand {name}:{body}") == [Line { number: 1, keyword: :hand, name, words }]
  expect parse("{each("", " ", "\t")}#{body}").is_empty()
}

test "a comment may follow any white space, or invisible characters that begin its line" {
  expect parse("{each("\u{a0}", "\u{3000}", "\u{c}", "\u{200b}", " \u{feff}")}# lead: N").is_empty()
  expect parse("play: a\u{a0}#b c")[0].words == ["a"]
}

// All the spaces that Unicode has besides the plain one, apart from those of zero width.
const other_spaces = "\u{a0}\u{1680}\u{2000}\u{2001}\u{2002}\u{2003}\u{2004}\u{2005}\u{2006}"
  + "\u{2007}\u{2008}\u{2009}\u{200a}\u{202f}\u{205f}\u{3000}"

// All that the rest of the program learns of a file.
type Reading = accepted(List<Line>) | refused(Invalid)

fn reading(text: Str) -> Reading {
  :accepted(parse(text) catch e { return :refused(e) })
}

test "any Unicode space reads as a plain one, wherever it is" (seed: Int) {
  headings = ["", "play:", "play :", "hand N:", "points 5 :", "suit"]
  parts = ["AS", "é", "/", ":", "#", "\t", "\r", "\u{c}", "\u{85}", "\u{200b}", "\u{feff}"]
  var rng = random.new(seed), plain = "", pasted = ""
  for _ in 0..rng.between(1, 3) {
    plain.add(" ".repeat(rng.below(2)) + headings[rng.below(headings.size)])
    for _ in 0..rng.below(8) {
      plain.add(if rng.chance(0.5) { " " } else { parts[rng.below(parts.size)] })
    }

    plain.add("\n")
  }

  spaces = other_spaces.char_list()
  for c in plain.chars {
    pasted.push_char(if c == ' ' and rng.chance(0.7) { spaces[rng.below(spaces.size)] } else { c })
  }

  expect reading(pasted) == reading(plain)
}

test "each Unicode space parts two words, and a character of zero width doesn't" {
  expect parse("play: a{each(other_spaces.char_list())}b")[0].words == ["a", "b"]
  word = "a{each("\u{180e}", "\u{200b}", "\u{200c}", "\u{200d}", "\u{2060}", "\u{feff}")}b"
  expect parse("play: {word}")[0].words == [word]
}
