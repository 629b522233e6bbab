// Turns what a visitor types into the words that the wire can carry.
part proofs/words

// Besides letters and figures, these can be part of a word.
const signs = ascii_set("'-/&$%")

// At the end of a word, these may be an inverted comma or a short dash, and would hide a phrase.
const loose_marks = ascii_set("'-")

// These only separate words, unless they're part of a number or an abbreviation.
const punctuation = ascii_set(".,:;!?\"()")

// The first character that the wire has no signal for. It's refused, since dropping it could change
// what the visitor meant.
pub data Unsendable { character: Char }

// The letters and figures of `text` in order, whatever their case.
spec fn spelling(text: [u8]) -> [u8] {
  text.flat_map(byte => if byte.is_letter() or byte.is_digit() { [byte.upper_ascii()] } else { [] })
}

// Returns the words of `typed` in capitals, without the punctuation between them.
pub fn parse(typed: Str) -> List<Text> fails Unsendable {
  // Whichever marks go, no letter or figure is lost, added or moved.
  claim if succeeds { result.flat_map(word => spelling(word)) == spelling(typed) }

  text = to_ascii(typed)
  var spaced = ""
  for at, byte in text.bytes {
    invariant spelling(spaced) == spelling(text.bytes[..at])

    spaced.push(if is_gap(text, at) { ' ' } else { byte })
  }

  capitals = spaced.upper_ascii()
  proof case_is_ignored(spaced, capitals)
  proof splitting_keeps_letters(capitals)
  trimmed = capitals.words().map(word => copy without_loose_marks(word))

  // Each word is spelled as it was before it was trimmed, and an empty one has nothing to lose.
  proof flat_map_same(
    trimmed,
    word => spelling(word),
    capitals.bytes.word_list(),
    word => spelling(word),
  )
  proof filter_flat_map(trimmed, word => not word.is_empty(), word => spelling(word))
  trimmed.filter(word => not word.is_empty())
}

// Straightens the curly marks in `typed`, and refuses any other character that the wire can't take.
fn to_ascii(typed: Str) -> Text fails Unsendable {
  claim if succeeds { spelling(result) == spelling(typed) }

  var text = ""
  for character in typed.chars {
    invariant spelling(text) + spelling(_rest) == spelling(typed)

    straight = straighten(character)
    if not can_be_typed(straight) { fail Unsendable { character } }
    text.push_char(straight)
  }

  text
}

// Tablets and word processors curl these marks without being asked.
fn straighten(character: Char) -> Char {
  match character {
    '‘' | '’' => '\''
    '“' | '”' => '"'
    else => character
  }
}

fn can_be_typed(character: Char) -> Bool {
  if Int(character) > 127 { return false }
  byte = u8(Int(character))
  byte.is_letter() or byte.is_digit() or byte.is_space() or signs.has(byte) or punctuation.has(byte)
}

// Whether the byte at `at` is a mark that only separates words.
fn is_gap(text: [u8], at: Size) -> Bool {
  if not punctuation.has(text[at]) { return is_part_of_dash(text, at) }
  not (is_part_of_number(text, at) or is_part_of_abbreviation(text, at))
}

// Two or more hyphens together are a dash, even beside a figure.
fn is_part_of_dash(text: [u8], at: Size) -> Bool {
  text[at] == '-' and (text.get(at - 1) is some('-') or text.get(at + 1) is some('-'))
}

// Whether the mark at `at` is like those in 3.50, 1,000, 10:30 and .5.
fn is_part_of_number(text: [u8], at: Size) -> Bool {
  if not (text.get(at + 1) is some(next) and next.is_digit()) { return false }
  is_after_figure = at > 0 and text[at - 1].is_digit()
  match text[at] {
    '.' => is_after_figure or not could_end_sentence(text[..at])
    ',' | ':' => is_after_figure
    else => false
  }
}

// Inverted commas may open or close, so it's what comes before them that decides.
fn could_end_sentence(text: [u8]) -> Bool {
  last = text.last_where(byte => byte is not '"' | '\'') else return false
  last.is_letter() or last.is_digit() or last is '.' | '!' | '?' | ')' | '%'
}

// Whether the mark at `at` is a point between two lone letters, as in a.m. but not in Ph.D.
fn is_part_of_abbreviation(text: [u8], at: Size) -> Bool {
  text[at] == '.' and is_lone_letter(text, at - 1) and is_lone_letter(text, at + 1)
}

// Letters touch even across an apostrophe, so the T of can't isn't lone.
fn is_lone_letter(text: [u8], at: Int) -> Bool {
  before = if text.get(at - 1) is some('\'') { at - 2 } else { at - 1 }
  after = if text.get(at + 1) is some('\'') { at + 2 } else { at + 1 }
  is_letter_at(text, at) and not is_letter_at(text, before) and not is_letter_at(text, after)
}

fn is_letter_at(text: [u8], at: Int) -> Bool { text.get(at) is some(byte) and byte.is_letter() }

// A word with a figure keeps the marks at its ends, since they matter in -5, 6' and 10/-.
fn without_loose_marks(word: Str) -> Str {
  claim spelling(result) == spelling(word)

  proof trimming_keeps_letters(word)
  if word.bytes.any(byte => byte.is_digit()) { word } else { word.trim_chars(loose_marks) }
}
