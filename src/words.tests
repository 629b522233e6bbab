import ./keyboard { letters_and_figures, type_keys }

test "words come back in capitals, without the punctuation between them" {
  expect parse("  Arrived\tsafely.Don't worry -- (really)! ")
    == ["ARRIVED", "SAFELY", "DON'T", "WORRY", "REALLY"]
  expect parse("c/o Smith & Co., Stoke-on-Trent") == ["C/O", "SMITH", "&", "CO", "STOKE-ON-TRENT"]
  expect parse("\"badger\"") == ["BADGER"]
  expect parse(each("", " ", "?!", "... -")).is_empty()
}

test "a number keeps its meaning" {
  expect parse("$3.50, 1,000 at 10:30.") == ["$3.50", "1,000", "AT", "10:30"]
  expect parse(".5 $.5 -.5 (.5) -5") == [".5", "$.5", "-.5", ".5", "-5"]
  expect parse("No.5 wait...5") == ["NO", "5", "WAIT", "5"]
}

test "a point stays in its word if it has a lone letter on each side" {
  expect parse("a.m. U.S.A. 9a.m. J.R.Hartley") == ["A.M", "U.S.A", "9A.M", "J.R", "HARTLEY"]
  expect parse("'i.e.' x-a.m a.m.5") == ["I.E", "X-A.M", "A.M", "5"]
  expect parse("Ph.D. can't.I a.I'm") == ["PH", "D", "CAN'T", "I", "A", "I'M"]
  expect parse("U. S a..m a,m a'.m") == ["U", "S", "A", "M", "A", "M", "A", "M"]
}

test "a dash separates words wherever it stands, and a single hyphen doesn't" {
  expect parse("--well---to-do--") == ["WELL", "TO-DO"]
  expect parse("-5--6' 10/--- low---5") == ["-5", "6'", "10/", "LOW", "5"]
  expect parse("dose--.5 1--.5") == ["DOSE", ".5", "1", ".5"]
}

test "a word loses the apostrophes and hyphens at its ends, unless it has a figure" {
  expect parse("'tis boys' 'at 5'") == ["TIS", "BOYS", "AT", "5'"]
  expect parse("'-'rock-'n'-roll'-' '&' 'c/-'") == ["ROCK-'N'-ROLL", "&", "C/"]
  expect parse("'90s '-5' 'a1b'") == ["'90S", "'-5'", "'A1B'"]
}

test "a point that begins a number is kept after any mark that can't end a sentence" {
  expect parse(`".5" '.5' "'.5'"`) == [".5", "'.5'", "'.5'"]
  expect parse("dose:.5 1,.5;.25") == ["DOSE", ".5", "1", ".5", ".25"]
  expect parse("1/.5 .5&.25") == ["1/.5", ".5&.25"]
}

test "a full stop doesn't become the point of the number after it" {
  expect parse(`"stop".5 (stop).5 "5".5`) == ["STOP", "5", "STOP", "5", "5", "5"]
  expect parse("the boys'.5 at 50%.5 what?.5")
    == ["THE", "BOYS", "5", "AT", "50%", "5", "WHAT", "5"]
}

test "a character that can't be sent is refused, and not dropped" {
  expect parse("Dear José") fails Unsendable { character: 'é' }
  expect parse("\u{1b}[2J") fails Unsendable { character: '\u{1b}' }
}

test "no letter or figure is lost, and words read back as themselves" (keys: List<u8>) {
  typed = type_keys(keys, "aZ09 '-/&$%.,:;!?\"()")
  words = parse(typed)
  expect words.all(word => not word.is_empty() and not word.has('"') and not word.has(' '))
  expect letters_and_figures(words.join("")) == letters_and_figures(typed.upper_ascii())
  expect parse(words.join(" ")) == words
}

// The visitor's side: whatever words they mean, and however they punctuate them, they get those.
table Sample | typed: Str | sent: Str {
  letter     | "a"        | "A"
  name       | "McCoy"    | "MCCOY"
  possessive | "boys'"    | "BOYS"
  contracted | "don't"    | "DON'T"
  hyphened   | "to-day"   | "TO-DAY"
  care_of    | "c/o"      | "C/O"
  ampersand  | "&"        | "&"
  figure     | "7"        | "7"
  negative   | "-5"       | "-5"
  feet       | "6'"       | "6'"
  percentage | "2.5%"     | "2.5%"
  fraction   | ".5"       | ".5"
  cents      | "$.05"     | "$.05"
  thousands  | "1,000.50" | "1,000.50"
  time       | "10:30am"  | "10:30AM"
  initials   | "U.S.A"    | "U.S.A"
  morning    | "9a.m"     | "9A.M"
}

table Setting | before: Str | after: Str {
  bare        | ""          | " "
  tabbed      | "\t"        | "\t"
  comma       | ""          | ", "
  colon       | ""          | ": "
  full_stop   | ""          | ". "
  ellipsis    | ""          | "... "
  semicolon   | ""          | ";"
  exclaimed   | ""          | "?! "
  dashed      | "- "        | " -- "
  broken_off  | ""          | "-- "
  quoted      | "\""        | "\" "
  bracketed   | "("         | "),"
}

test "each word comes back whole, however it's punctuated" (message: List<(Setting, Sample)>) {
  typed = message.map(((setting, word)) => "{setting.before}{word.typed}{setting.after}").join("")
  expect parse(typed) == message.map(((_, word)) => copy word.sent)
}

// Whichever marks stay on a word, the visitor is only charged for words that they wrote.
test "punctuation around words never makes a word of its own" (
  message: List<(List<u8>, Sample, List<u8>)>,
) {
  typed = message.map(((before, word, after)) => "{marks(before)} {word.typed}{marks(after)}")
  expect parse(typed.join(" ")).size == message.size
}

fn marks(keys: [u8]) -> Text { type_keys(keys, " '-.,:;!?\"()") }

test "each character joins two words, separates them, or has the line refused" {
  for code in 0..=255 {
    character = Char(u8(code))
    line = "A{character}B"
    if "ABCDEFGHIJKLMNOPQRSTUVWXYZ0123456789'-/&$%.".contains("{character}") {
      expect parse(line) == [line] and parse(line.lower_ascii()) == [line]
    } else if " \t\r\n\u{c},:;!?\"()".contains("{character}") {
      expect parse(line) == ["A", "B"]
    } else if character is not 'a'..='z' {
      expect parse(line) fails Unsendable { character: it } and it == character
    }
  }
}

test "beyond ASCII, only the four curly marks can be typed" {
  var accepted = ""
  for code in u32(128)..=0x10ffff {
    character = Char.of(code) else continue
    _ = parse("{character}") catch _ { continue }
    accepted.push_char(character)
  }

  expect accepted == "‘’“”"
}

// The rules in README.md and NOTES.md, a key at a time. It shares nothing with `parse`.
fn model_words(typed: Str) -> List<Text> {
  var line = copy typed
  while line.contains("---") { line = line.replace("---", "--") }
  line = line.replace("--", " ")

  lone = lone_letters(line)
  var words: List<Text> = [""], is_in_sentence = false, is_after_figure = false
  for at, key in line.bytes {
    is_before_figure = line.get(at + 1) is some('0'..='9')
    is_kept = match key {
      ' ' | ';' | '!' | '?' | '"' | '(' | ')' => false
      ',' | ':' => is_after_figure and is_before_figure
      '.' if lone.has(at - 1) and lone.has(at + 1) => true
      '.' => is_before_figure and (is_after_figure or not is_in_sentence)
      else => true
    }

    if is_kept { words[words.size - 1].push(key) } else { words.push("") }

    is_after_figure = key is '0'..='9'
    is_in_sentence = match key {
      '"' | '\'' => is_in_sentence
      ' ' | ',' | ':' | ';' | '(' | '-' | '/' | '&' | '$' => false
      else => true
    }
  }

  words
    .filter(word => word.replace("-", "").replace("'", "") != "")
    .map(word => model_trim(word).upper_ascii())
}

// The positions of the letters that no other touches, even across an apostrophe.
fn lone_letters(line: Str) -> List<Int> {
  var groups: List<List<Int>> = []
  for at, key in line.bytes {
    if key is not 'a'..='z' | 'A'..='Z' { continue }
    previous = groups.last()?.last()
    if previous is some(last) and line[last + 1..at] is "" | "'" {
      groups[groups.size - 1].push(at)
    } else {
      groups.push([at])
    }
  }

  groups.filter(group => group.size == 1).map(group => group[0])
}

fn model_trim(word: Str) -> Text {
  if word.bytes.any(key => key is '0'..='9') { return copy word }
  if word.first_bytes(1) is "-" | "'" { return model_trim(word[1..]) }
  if word.last_bytes(1) is "-" | "'" { return model_trim(word[..word.size - 1]) }
  copy word
}

fn expect_model_words(line: Str) {
  // The line is on both sides so that a failure shows it.
  expect (line, parse(line)) == (line, model_words(line))
}

// Tries `start` with every ending of up to `more` keys.
fn try_endings(start: Str, keys: Str, more: Size) {
  expect_model_words(start)
  if more == 0 { return }
  for key in keys.chars { try_endings("{start}{key}", keys, more - 1) }
}

test "every short line is split as the notes say" {
  try_endings("", "a5 '-/&$%.,:;!?\"()", 3)
  try_endings("", "a5 -.,\"", 5)
  try_endings("", "a5'-.", 6)
  try_endings("", "a'.", 9)
}

test "longer lines are split as the notes say" (keys: List<u8>) {
  expect_model_words(type_keys(keys, "aZ0959 '-/&$%...,,::;!?\"()"))
}
