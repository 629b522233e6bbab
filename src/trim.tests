import ./book
import ./wire
import ./words

// Trims a message to MUM, which costs 3d before the message is counted.
fn trimmed(message: Str, purse: Int, phrase_book: Book = book.merchants) -> Text {
  describe(best(phrase_book, Strikes {}, words.parse(message), ["MUM"], purse))
}

fn describe(outcome: Outcome) -> Text {
  match outcome {
    :fits(trim) => "({trim.left_out.join(" ")}) {wire.print(trim.wording)}"
    :too_dear(price) => "{price}d"
  }
}

test "no more words go than have to, and the earliest go first" {
  expect trimmed("It is so", 9) == "() IT IS SO"
  expect trimmed("It is so", 8) == "(IT) IS SO"
  expect trimmed("It is so", 5) == "(IT IS) SO"
}

test "one word always stays" {
  expect trimmed("It is so", 4) == "5d"
  expect trimmed("a", each(0..=4)) == "5d"
}

test "a phrase matches across words that go, and a cheaper trim beats an earlier one" {
  expect trimmed("So send the money at once", 13) == "() SO SEND THE MONEY DAHLIA"
  expect trimmed("So send the money at once", 11) == "(THE) SO BARLEY"
  expect trimmed("Send just the very money", 5) == "(JUST THE VERY) BADGER"
}

test "the lowest price may need small words to stay" {
  expect trimmed("I am at the museum", 4) == "5d"
  expect trimmed("I am at the museum today", 6) == "7d"
}

test "of a word that's repeated inside a phrase, the earlier one goes" {
  expect trimmed("at the so the museum", 5) == "(THE SO) MAGPIE"
}

test "a small word that's also a code word saves its inverted commas too" {
  expect trimmed("a so go", 7, book.parse("SO x y")) == "(SO) A GO"
}

// There are few words, so that they repeat, and phrases overlap and match across gaps.
table Term | text: Str     | is_small: Bool {
  a        | "A"           | true
  the      | "THE"         | true
  so       | "SO"          | true
  x        | "X"           | false
  long     | "SOUTHAMPTON" | false
}

type Phrase = List<Term> where 1 <= it.size <= 3
type ShortMessage = List<Term> where 1 <= it.size <= 7

fn texts(terms: [Term]) -> List<Text> { terms.map(term => copy term.text) }

// Tries every set of positions to leave out, and returns each as (how many, price, positions).
fn all_trims(phrase_book: Book, strikes: Strikes, message: [Term]) -> List<(Int, Int, List<Int>)> {
  var sets: List<List<Int>> = [[]]
  for at, term in message {
    if term.is_small and not strikes.kept.has(term.text) { sets += sets.map(set => set + [at]) }
  }

  sets.filter(set => set.size < message.size).map(set => {
    wording = shorten.cheapest(phrase_book, strikes.declined, without(message, set))
    (set.size, tariff.quote(["MUM"], wording).pence, copy set)
  })
}

fn without(message: [Term], positions: [Int]) -> List<Text> {
  var rest = List<Text>()
  for at, term in message {
    if not positions.has(at) { rest.push(term.text) }
  }

  rest
}

fn expect_best_at_any_purse(phrase_book: Book, strikes: Strikes, message: [Term]) {
  trims = all_trims(phrase_book, strikes, message).sorted()
  lowest = trims.map(trim => trim.1).min() else panic("no trims")
  for purse in lowest - 1..=trims[0].1 {
    outcome = best(phrase_book, strikes, texts(message), ["MUM"], purse)
    if trims.first_where(trim => trim.1 <= purse) is some((_, _, positions)) {
      left_out = positions.map(at => copy message[at].text)
      wording = shorten.cheapest(phrase_book, strikes.declined, without(message, positions))
      expect outcome == :fits(Trim { left_out, wording })
    } else {
      expect outcome == :too_dear(lowest)
    }
  }
}

test "the trim is the one that a search of every trim finds" (
  entries: Map<Term, Phrase>,
  declined: Term?,
  kept: Term?,
  message: ShortMessage,
) {
  var strikes = Strikes {}
  if declined is some(term) { strikes.declined.add(term.text) }
  if kept is some(term) { strikes.kept.add(term.text) }
  source = entries.map((code, phrase) => "{code.text} {texts(phrase).join(" ")}").join("\n")
  expect_best_at_any_purse(book.parse(source), strikes, message)
}

// Generated messages seldom have a phrase with a repeated word in its gap.
test "every short message of three words gets the trim that the search finds" {
  phrase_book = book.parse(each("P a the\nQ x a x", "P the the a\nQ x x\nR a x"))
  var messages: List<List<Term>> = [[]]
  for _ in 0..5 {
    messages = messages.flat_map(start => [Term.a, :the, :x].map(term => start + [term]))
    for message in messages { expect_best_at_any_purse(phrase_book, Strikes {}, message) }
  }
}
