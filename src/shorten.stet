// Finds the cheapest wording of a message. Phrases overlap, so taking the longest or the first can
// rule out a better pair. This works back from the end of the message instead, and finds the
// cheapest way to send what's left from each word on.
import ./book { Book }
import ./tariff { word_price, wording_price }
import ./wire { WireWord }

part proofs/shorten

// Whether someone who reads `wording` gets `message`, without meeting a code word in `declined`.
pub spec fn is_wording_of(
  book: Book,
  declined: Set<Text>,
  message: [Text],
  wording: [WireWord],
) -> Bool {
  book.reading(wording) == message and every word in wording { is_allowed(book, declined, word) }
}

pub spec fn is_allowed(book: Book, declined: Set<Text>, word: WireWord) -> Bool {
  not (book.is_code(word) and declined.has(word.text))
}

// Whether `wording` says `message`, and no other text that says it costs less.
pub spec fn is_cheapest(
  book: Book,
  declined: Set<Text>,
  message: [Text],
  wording: [WireWord],
) -> Bool {
  is_wording_of(book, declined, message, wording) and every other: List<WireWord> {
    if is_wording_of(book, declined, message, other) {
      wording_price(wording) <= wording_price(other)
    }
  }
}

// What `words` cost with no substitutions.
pub spec fn plain_price(book: Book, words: [Text]) -> Int {
  words.sum(text => word_price(book.plain_word(text)))
}

// Whether `word` is one of the visitor's own, or else costs less than the words that it stands for.
pub spec fn is_plain_or_saves(book: Book, word: WireWord) -> Bool {
  book.is_plain(word)
    or (book.is_code(word) and word_price(word) < plain_price(book, book.meaning(word)))
}

// The cheapest way on from one place in the message.
type Step {
  word: WireWord,  // the next word to send
  covers: Size,    // how many of the visitor's words that stands for
  total: Int,      // the price from here to the end
}

pub fn cheapest(book: Book, declined: Set<Text>, message: [Text]) -> List<WireWord> {
  claim is_cheapest(book, declined, message, result)
  claim every word in result { is_plain_or_saves(book, word) }

  steps = plan(book, declined, message)
  var wording = List<WireWord>(), at = 0
  while at < message.size {
    invariant is_wording_of(book, declined, message[..at], wording)
    invariant wording_price(wording) + steps[at].total == steps[0].total

    proof a_substitution_saves(book, declined, message, steps, at)
    wording.push(steps[at].word)
    at += steps[at].covers
  }

  prove every other: List<WireWord> {
    if is_wording_of(book, declined, message, other) { steps[0].total <= wording_price(other) }
  } by {
    nothing_beats_the_plan(book, declined, message, steps, 0, other)
  }

  wording
}

// Returns a step for each word, and then one for the end, where there's nothing left to pay.
fn plan(book: Book, declined: Set<Text>, message: [Text]) -> List<Step> {
  claim is_plan(book, declined, message, result)

  var steps =
    List.filled(message.size + 1, Step { word: WireWord { text: "" }, covers: 0, total: 0 })
  for at in reverse 0..message.size {
    // A step only depends on later ones, so those that are done stay the best.
    invariant every later in at..message.size {
      is_best_step(book, declined, message, steps, later, steps[later])
    }

    steps[at] = best_step(book, declined, message, steps, at)
  }

  steps
}

// Needs the steps after `at`. In a tie the visitor's own word wins, so that every substitution
// saves money.
fn best_step(book: Book, declined: Set<Text>, message: [Text], steps: [Step], at: Size) -> Step {
  require at < message.size, steps.size == message.size + 1
  claim is_best_step(book, declined, message, steps, at, result)

  plain = book.plain_word(message[at])
  var best = Step { word: plain, covers: 1, total: word_price(plain) + steps[at + 1].total }
  spec plain_total = best.total
  for code, phrase in book.phrases {
    invariant is_step(book, declined, message, steps, at, best)
    invariant best.total <= plain_total
    invariant book.is_plain(best.word) or (book.is_code(best.word) and best.total < plain_total)
    invariant every seen, words in book.phrases {
      if not _rest.has(seen) and occurs_at(message, words, at) and not declined.has(seen) {
        best.total <= word_price(WireWord { text: seen }) + steps[at + words.size].total
      }
    }

    end = at + phrase.size
    if end > message.size or message[at..end] != phrase or declined.has(code) { continue }
    word = WireWord { text: code }
    total = word_price(word) + steps[end].total
    if total < best.total { best = Step { word, covers: phrase.size, total } }
  }

  best
}
