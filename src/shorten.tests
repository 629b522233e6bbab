import ./book
import ./wire
import ./words

fn shortened(phrase_book: Book, message: Str, declined: [Text] = []) -> Text {
  wire.print(cheapest(phrase_book, Set.of(declined), words.parse(message)))
}

test "overlapping phrases are chosen for the whole message, and not greedily" {
  // The first and longest phrase would leave D and E to be sent as they are.
  expect shortened(book.parse("X a b c\nY a b\nZ c d e"), "a b c d e") == "Y Z"

  // The longest phrase is in the middle, and would spoil both of the others.
  expect shortened(book.parse("X b c d e\nY a b c\nZ d e f"), "a b c d e f") == "Y Z"
  expect shortened(book.merchants, "Please send more money at once") == "BALLAD BEACON"
}

test "it's the price that counts, and not the number of words" {
  expect shortened(
    book.parse("X a b c\nY c unquestionablyoverlongword"),
    "a b c unquestionablyoverlongword",
  ) == "A B Y"
  expect shortened(book.merchants, "Congratulations") == "GANNET"
}

test "a substitution that saves nothing isn't made" {
  expect shortened(book.parse("X a\nEXTRAVAGANCE b c"), "a b c") == "A B C"
}

test "a declined code word gives way to the next best" {
  message = "Please send more money at once"
  expect shortened(book.merchants, message, ["BEACON"]) == "BANJO MONEY DAHLIA"
}

test "the visitor's words may be code words themselves" {
  expect shortened(book.merchants, "Send money, Badger") == `BADGER "BADGER"`
  expect shortened(book.parse("X x x"), "x x x") == `"X" X`
  expect shortened(book.merchants, "") == ""
}

// The model has its own tariff, and works on the telegram as it's printed. There are few words, so
// that phrases overlap and messages often contain code words.
table Term | text: Str     | pence: Int {
  a        | "A"           | 2
  b        | "B"           | 2
  long     | "SOUTHAMPTON" | 4
  x        | "X"           | 2
  y        | "Y"           | 2
  figures  | "123456"      | 4
}

type Phrase = List<Term> where 1 <= it.size <= 3
type ShortMessage = List<Term> where it.size <= 8

// Tries every way of cutting the message into words and phrases.
fn lowest_price(entries: Map<Term, Phrase>, declined: [Term], message: [Term]) -> Int {
  first = message.first() else return 0
  quotes = if entries.has(first) { 2 } else { 0 }
  var lowest = first.pence + quotes + lowest_price(entries, declined, message[1..])
  for code, phrase in entries {
    if message.first_items(phrase.size) == phrase and not declined.has(code) {
      lowest = min(lowest, code.pence + lowest_price(entries, declined, message[phrase.size..]))
    }
  }

  lowest
}

fn texts(terms: [Term]) -> List<Text> { terms.map(term => copy term.text) }

test "the wording is as cheap as a search of every wording finds, and reads back" (
  entries: Map<Term, Phrase>,
  declined: Term?,
  message: ShortMessage,
) {
  var struck = List<Term>()
  if declined is some(term) { struck.push(term) }
  source = entries.map((code, phrase) => "{code.text} {texts(phrase).join(" ")}").join("\n")
  printed = wire.print(cheapest(book.parse(source), Set.of(texts(struck)), texts(message)))

  var reading = List<Term>(), price = 0
  for word in printed.words() {
    term =
      Term.all.first_where(term => term.text == word.trim_chars("\"")) else panic("no such word")
    is_quoted = word.starts_with("\"")
    price += term.pence + if is_quoted { 2 } else { 0 }
    if not is_quoted and entries.get(term) is some(phrase) {
      expect not struck.has(term)
      expect term.pence < phrase.sum(own => own.pence + if entries.has(own) { 2 } else { 0 })
      reading.extend(phrase)
    } else {
      reading.push(term)
    }
  }

  expect reading == message
  expect price == lowest_price(entries, struck, message)
}
