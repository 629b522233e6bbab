// The phrase book, and what a telegram means to someone who has a copy of it.
import ./wire { WireWord }
import ./words

// The phrase for each code word, in the order that they're printed.
pub type Book { pub readonly phrases: Map<Text, List<Text>> }
  claim every _, phrase in @phrases { phrase.size > 0 }

const merchants_text: Str = embed "phrases.txt"
pub const merchants: Book = parse(merchants_text)

pub data BadEntry { line_number: Int }

// Reads lines such as "BADGER send money". Blank lines and those that start with # are skipped.
// The code word ends at the first space, and has to come out as exactly one word.
pub fn parse(source: Str) -> Book fails BadEntry {
  var phrases = Map<Text, List<Text>>()
  for index, line in source.lines() {
    if line.is_blank() or line.starts_with("#") { continue }
    bad_entry = BadEntry { line_number: index + 1 }
    entry = line.trim()
    code_size = entry.bytes.find_where(byte => byte.is_space()) else fail bad_entry
    codes = words.parse(entry[..code_size]) catch _ { fail bad_entry }
    phrase = words.parse(entry[code_size..]) catch _ { fail bad_entry }
    if codes.size != 1 or phrase.is_empty() or phrases.has(codes[0]) { fail bad_entry }
    phrases[codes[0]] = phrase
  }

  Book { phrases }
}

pub fn Book.is_code(self, word: WireWord) -> Bool {
  // The rules about approval rely on this: whatever isn't code is read as it's written.
  claim result or @meaning(word) == [word.text]

  not word.is_quoted and @phrases.has(word.text)
}

// The words that one word on the wire stands for. A phrase isn't looked up again.
pub spec fn Book.meaning(self, word: WireWord) -> [Text] {
  claim result.size > 0

  if not word.is_quoted and @phrases.get(word.text) is some(phrase) { phrase } else { [word.text] }
}

pub spec fn Book.reading(self, wording: [WireWord]) -> [Text] {
  wording.flat_map(word => @meaning(word))
}

// Reads a telegram as the person who receives it would, from its text and the book alone.
pub fn Book.expand(self, wording: [WireWord]) -> List<Text> {
  claim result == @reading(wording)

  var expanded = List<Text>()
  for word in wording {
    if not word.is_quoted and @phrases.get(word.text) is some(phrase) {
      expanded.extend(phrase)
    } else {
      expanded.push(word.text)
    }
  }

  expanded
}

// Whether `word` is one of the visitor's own, in inverted commas only if it needs them.
pub spec fn Book.is_plain(self, word: WireWord) -> Bool {
  word.is_quoted == @phrases.has(word.text)
}

// Writes a word so that it can't be mistaken for code.
pub fn Book.plain_word(self, text: Str) -> WireWord {
  claim @meaning(result) == [text] and not @is_code(result)
  claim @is_plain(result)

  WireWord { text, is_quoted: @phrases.has(text) }
}

// Writes a message with no substitutions.
pub fn Book.plain_wording(self, message: [Text]) -> List<WireWord> {
  claim @reading(result) == message
  claim every word in result { not @is_code(word) and @is_plain(word) }

  var wording = List<WireWord>()
  for text in message { wording.push(@plain_word(text)) }
  wording
}

// Returns the code words whose entries mention all of `terms`.
pub fn Book.search(self, terms: [Text]) -> List<Text> {
  @phrases.filter_map((code, phrase) => {
    if terms.all(term => term == code or phrase.has(term)) { copy code } else { none }
  })
}
