// Chooses which small words to leave out, so that a telegram fits the purse. Leaving a word out can
// make a phrase or spoil one, so the words can't be chosen one at a time. This works forward
// instead, and finds the best way to send each beginning of the message with each number of words.
import ./book { Book }
import ./shorten
import ./tariff { telegram_price, word_price, wording_price }
import ./wire { WireWord }

part proofs/trim

pub const small_words: List<Text> = [
  "A", "AN", "THE", "AND", "SO", "VERY", "REALLY", "JUST", "PLEASE", "I", "WE", "IT", "MY", "OUR",
  "AM", "IS", "ARE", "HAVE", "HAS", "I'M", "WE'RE", "IT'S",
]

pub const max_words = 100  // in a message that can be trimmed

// What a visitor has turned down for one message.
pub data Strikes {
  declined: Set<Text> = Set(),  // code words that mustn't be used
  kept: Set<Text> = Set(),      // small words that mustn't be left out
}

fn Strikes.may_leave_out(self, word: Text) -> Bool {
  claim result == may_go(self, word)

  small_words.has(word) and not @kept.has(word)
}

pub data Trim { left_out: List<Text>, wording: List<WireWord> }

pub type Outcome = fits(Trim) | too_dear(lowest_price: Int)

pub spec fn is_small(word: Text) -> Bool {
  opaque
  small_words.has(word)
}

pub spec fn may_go(strikes: Strikes, word: Text) -> Bool {
  is_small(word) and not strikes.kept.has(word)
}

// Whether each word of `message` is in either `staying` or `left_out`, in order, and no other is.
pub spec fn is_split(message: [Text], staying: [Text], left_out: [Text]) -> Bool {
  claim if result { staying.size + left_out.size == message.size }
  claim if left_out.is_empty() { result == (staying == message) }
  claim if result {
    every word in staying { message.has(word) }
  }

  last = message.last() else return staying.is_empty() and left_out.is_empty()
  rest = message[..message.size - 1]
  (staying.last() == last and is_split(rest, staying[..staying.size - 1], left_out))
    or (left_out.last() == last and is_split(rest, staying, left_out[..left_out.size - 1]))
}

// Whether `trim` says all of `message` but some small words, and respects the strikes.
pub spec fn is_trim_of(book: Book, strikes: Strikes, message: [Text], trim: Trim) -> Bool {
  is_split(message, book.reading(trim.wording), trim.left_out)
    and trim.left_out.size < message.size
    and (every word in trim.left_out { may_go(strikes, word) })
    and (every word in trim.wording { shorten.is_allowed(book, strikes.declined, word) })
}

// Whether `trim` fits, and no other that fits leaves out fewer words, or as few for less.
pub spec fn is_best_fit(
  book: Book,
  strikes: Strikes,
  message: [Text],
  address: [Text],
  purse: Int,
  trim: Trim,
) -> Bool {
  price = telegram_price(address, trim.wording)
  is_trim_of(book, strikes, message, trim) and price <= purse and every other: Trim {
    other_price = telegram_price(address, other.wording)
    if is_trim_of(book, strikes, message, other) and other_price <= purse {
      trim.left_out.size < other.left_out.size
        or (trim.left_out.size == other.left_out.size and price <= other_price)
    }
  }
}

// Whether some trim costs `price`, and none costs less.
pub spec fn is_lowest_price(
  book: Book,
  strikes: Strikes,
  message: [Text],
  address: [Text],
  price: Int,
) -> Bool {
  (any trim: Trim {
    is_trim_of(book, strikes, message, trim) and telegram_price(address, trim.wording) == price
  })
    and every other: Trim {
      if is_trim_of(book, strikes, message, other) {
        price <= telegram_price(address, other.wording)
      }
    }
}

// Of the trims that fit, finds the one that leaves out fewest words, which may be none at all. A
// tie goes to the cheapest, and then to the one whose words go earliest.
pub fn best(book: Book, strikes: Strikes, message: [Text], address: [Text], purse: Int) -> Outcome {
  require 0 < message.size <= max_words
  claim if result is :fits(trim) { is_best_fit(book, strikes, message, address, purse, trim) }
  claim if result is :fits(trim) {
    shorten.is_cheapest(book, strikes.declined, book.reading(trim.wording), trim.wording)
      and every word in trim.wording { shorten.is_plain_or_saves(book, word) }
  }

  claim if result is :too_dear(price) {
    price > purse and is_lowest_price(book, strikes, message, address, price)
  }

  row = plan(book, strikes, message)
  prove every other: Trim {
    if is_trim_of(book, strikes, message, other) {
      row_beats(row, message.size - other.left_out.size, wording_price(other.wording))
    }
  } by {
    no_trim_beats_the_row(book, strikes, message, row, other)
  }

  fixed_price = tariff.quote(address, []).pence
  var lowest: Draft? = none
  for size in reverse 1..message.size + 1 {
    invariant if lowest is some(known) {
      is_draft_of(book, strikes, message, known)
        and known.size > 0
        and fixed_price + known.price > purse
    }

    invariant every tried in size..message.size + 1 {
      if row[tried] is some(draft) { lowest is some(known) and known.price <= draft.price }
    }

    draft = row[size] else continue
    if fixed_price + draft.price <= purse { return :fits(write_out(book, strikes, message, draft)) }

    if lowest is not some(known) or draft.price < known.price { lowest = draft }
  }

  cheapest = lowest else panic("the whole message can always be worded")
  trim = write_out(book, strikes, message, cheapest)
  :too_dear(tariff.quote(address, trim.wording).pence)
}

// A way to send a run of the visitor's words.
type Draft {
  stays: List<Bool>,  // one for each word of the run
  size: Size,         // how many of them stay
  price: Int,
  wording: ProofOnly<List<WireWord>>,  // It's only worked out for the draft that's chosen.
}

fn write_out(book: Book, strikes: Strikes, message: [Text], draft: Draft) -> Trim {
  proved require is_draft_of(book, strikes, message, draft) and draft.size > 0
  claim is_trim_of(book, strikes, message, result)
  claim result.left_out.size == message.size - draft.size
  claim wording_price(result.wording) <= draft.price
  claim shorten.is_cheapest(book, strikes.declined, book.reading(result.wording), result.wording)
  claim every word in result.wording { shorten.is_plain_or_saves(book, word) }

  proof picking_splits(message, draft.stays)
  Trim {
    left_out: pick(message, draft.stays, false),
    wording: shorten.cheapest(book, strikes.declined, pick(message, draft.stays, true)),
  }
}

// The words that stay, or those that don't.
fn pick(words: [Text], stays: [Bool], wanted: Bool) -> List<Text> {
  require stays.size == words.size
  claim result == picked(words, stays, wanted)

  var found = List<Text>()
  for at, word in words {
    if stays[at] == wanted { found.push(word) }
  }

  found
}

// Returns a row that has, at each index, the best draft of `message` in which that many words stay.
fn plan(book: Book, strikes: Strikes, message: [Text]) -> List<Draft?> {
  claim is_row(book, strikes, message, result)

  var rows: List<List<Draft?>> = [[Draft { stays: [], size: 0, price: 0, wording: proof_only([]) }]]
  for end in 1..message.size + 1 {
    // There's a row for each beginning of the message so far.
    invariant rows.size == end
      and every done in 0..end { is_row(book, strikes, message[..done], rows[done]) }

    rows.push(next_row(book, strikes, message[..end], rows))
  }

  rows[message.size]
}

// Needs a row for each shorter beginning of `words`.
fn next_row(book: Book, strikes: Strikes, words: [Text], rows: [List<Draft?>]) -> List<Draft?> {
  proved require words.size > 0 and are_rows(book, strikes, words, rows)
  claim is_row(book, strikes, words, result)

  lasts = endings(book, strikes, words)
  var row = List<Draft?>()
  for size in 0..words.size + 1 {
    invariant row.size == size

    row.push(best_draft(rows, lasts, size))
  }

  proof best_joins_make_a_row(book, strikes, words, rows, lasts, row)
  row
}

// Tries each of `lasts` after the best draft of the words before it.
fn best_draft(rows: [List<Draft?>], lasts: [Draft], size: Size) -> Draft? {
  claim is_best_join(rows, lasts, size, result)

  var found: Draft? = none
  for last in lasts {
    row = rows[rows.size - last.stays.size]
    if not (0 <= size - last.size < row.size) { continue }
    first = row[size - last.size] else continue
    draft = Draft {
      stays: first.stays + last.stays,
      size,
      price: first.price + last.price,
      wording: proof_only(first.wording + last.wording),
    }

    if found is not some(known) or draft.beats(known) { found = draft }
  }

  found
}

// False sorts before true, so in a tie the draft whose words go earliest wins.
fn Draft.beats(self, other: Draft) -> Bool {
  @price < other.price or (@price == other.price and @stays < other.stays)
}

// The ways to deal with the last of `words`: send it, leave it out, or end a phrase with it.
fn endings(book: Book, strikes: Strikes, words: [Text]) -> List<Draft> {
  require words.size > 0
  claim are_endings(book, strikes, words, result)

  last = words[words.size - 1]
  plain = book.plain_word(last)
  var found: List<Draft> = [
    Draft { stays: [true], size: 1, price: word_price(plain), wording: proof_only([plain]) },
  ]
  if strikes.may_leave_out(last) {
    found.push(Draft { stays: [false], size: 0, price: 0, wording: proof_only([]) })
  }

  for code, phrase in book.phrases {
    invariant every draft in found { is_ending(book, strikes, words, draft) }
    invariant has_ending(found, 1, 1, word_price(plain))
    invariant if may_go(strikes, last) { has_ending(found, 1, 0, 0) }
    invariant every seen, meaning in book.phrases {
      if not _rest.has(seen) and not strikes.declined.has(seen) {
        has_ending_for(strikes, words, found, meaning, word_price(WireWord { text: seen }))
      }
    }

    if phrase[phrase.size - 1] != last or strikes.declined.has(code) { continue }
    stays = match_end(strikes, words, phrase) else continue
    word = WireWord { text: code }
    found.push(Draft {
      stays,
      size: phrase.size,
      price: word_price(word),
      wording: proof_only([word]),
    })
  }

  found
}

// Matches `phrase` to the end of `words`, across any that may be left out, and says which of those
// last words stay. Where a word is repeated, the later one stays. That costs the same as keeping
// the earlier one and wins the tie, so no other match has to be tried.
fn match_end(strikes: Strikes, words: [Text], phrase: [Text]) -> List<Bool>? {
  claim if result is some(stays) {
    stays.size <= words.size
      and match_start(strikes, words, phrase) == words.size - stays.size
      and is_choice(strikes, words[words.size - stays.size..], stays, phrase)
  } else {
    match_start(strikes, words, phrase) < 0
  }

  claim terminates

  if phrase.is_empty() { return List<Bool>() }
  last = try words.last()
  does_stay = last == phrase[phrase.size - 1]
  if not (does_stay or strikes.may_leave_out(last)) { return none }
  unmatched = if does_stay { phrase[..phrase.size - 1] } else { phrase }

  // allow(deep-input): Each call takes one word, and a message has no more than max_words.
  var stays = try match_end(strikes, words[..words.size - 1], unmatched)
  stays.push(does_stay)
  stays
}
