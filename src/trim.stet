// Chooses which small words to leave out, so that a telegram fits the purse. Leaving a word out can
// make a phrase or spoil one, so the words can't be chosen one at a time. This works forward
// instead, and finds the best way to send each beginning of the message with each number of words.
import ./book { Book }
import ./shorten
import ./tariff { word_price }
import ./wire { WireWord }

pub const small_words: List<Text> = [
  "A", "AN", "THE", "AND", "SO", "VERY", "REALLY", "JUST", "PLEASE", "I", "WE", "IT", "MY", "OUR",
  "AM", "IS", "ARE", "HAVE", "HAS", "I'M", "WE'RE", "IT'S",
]

pub const max_words = 100  // in a message that can be trimmed

// What a visitor has turned down for one message.
pub data Strikes {
  declined: Set<Text> = Set(),  // code words that mustn't be used
  kept: Set<Text> = Set(),      // small words that mustn't be left out
}

fn Strikes.may_leave_out(self, word: Text) -> Bool { small_words.has(word) and not @kept.has(word) }

pub data Trim { left_out: List<Text>, wording: List<WireWord> }

pub type Outcome = fits(Trim) | too_dear(lowest_price: Int)

// Of the trims that fit, finds the one that leaves out fewest words, which may be none at all. A
// tie goes to the cheapest, and then to the one whose words go earliest.
pub fn best(book: Book, strikes: Strikes, message: [Text], address: [Text], purse: Int) -> Outcome {
  require message.size > 0

  drafts = plan(book, strikes, message)
  fixed_price = tariff.quote(address, []).pence
  var lowest: Int? = none
  for size in reverse 1..message.size + 1 {
    draft = drafts[message.size][size] else continue
    price = fixed_price + draft.price
    if price <= purse {
      wording = shorten.cheapest(book, strikes.declined, pick(message, draft.stays, true))
      return :fits(Trim { left_out: pick(message, draft.stays, false), wording })
    }

    if lowest is not some(known) or price < known { lowest = price }
  }

  :too_dear(lowest else panic("the whole message can always be worded"))
}

// The words that stay, or those that don't.
fn pick(words: [Text], stays: [Bool], wanted: Bool) -> List<Text> {
  require stays.size == words.size

  var picked = List<Text>()
  for at, word in words {
    if stays[at] == wanted { picked.push(word) }
  }

  picked
}

// A way to send a run of the visitor's words.
type Draft {
  stays: List<Bool>,  // one for each word of the run
  size: Size,         // how many of them stay
  price: Int,
}

// `result[end][size]` is the best draft of `message[..end]` in which `size` words stay.
fn plan(book: Book, strikes: Strikes, message: [Text]) -> List<List<Draft?>> {
  var drafts: List<List<Draft?>> = [[Draft { stays: [], size: 0, price: 0 }]]
  for end in 1..message.size + 1 {
    lasts = endings(book, strikes, message[..end])
    var row = List<Draft?>()
    for size in 0..end + 1 { row.push(best_draft(drafts, lasts, size)) }
    drafts.push(row)
  }

  drafts
}

// Tries each of `lasts` after the best draft of the words before it.
fn best_draft(drafts: [List<Draft?>], lasts: [Draft], size: Size) -> Draft? {
  var found: Draft? = none
  for last in lasts {
    row = drafts[drafts.size - last.stays.size]
    if not (0 <= size - last.size < row.size) { continue }
    first = row[size - last.size] else continue
    draft = Draft { stays: first.stays + last.stays, size, price: first.price + last.price }
    if found is not some(known) or draft.beats(known) { found = draft }
  }

  found
}

// False sorts before true, so in a tie the draft whose words go earliest wins.
fn Draft.beats(self, other: Draft) -> Bool {
  @price < other.price or (@price == other.price and @stays < other.stays)
}

// The ways to deal with the last of `words`: send it, leave it out, or end a phrase with it.
fn endings(book: Book, strikes: Strikes, words: [Text]) -> List<Draft> {
  require words.size > 0

  last = words[words.size - 1]
  var found: List<Draft> = [
    Draft { stays: [true], size: 1, price: word_price(book.plain_word(last)) },
  ]
  if strikes.may_leave_out(last) { found.push(Draft { stays: [false], size: 0, price: 0 }) }
  for code, phrase in book.phrases {
    if phrase[phrase.size - 1] != last or strikes.declined.has(code) { continue }
    stays = match_end(strikes, words, phrase) else continue
    found.push(Draft { stays, size: phrase.size, price: word_price(WireWord { text: code }) })
  }

  found
}

// Matches `phrase` to the end of `words`, across any that may be left out, and says which of those
// last words stay. Where a word is repeated, the later one stays. That costs the same as keeping
// the earlier one and wins the tie, so no other match has to be tried.
fn match_end(strikes: Strikes, words: [Text], phrase: [Text]) -> List<Bool>? {
  var stays = List<Bool>(), unmatched = phrase.size
  while unmatched > 0 {
    if stays.size == words.size { return none }
    word = words[words.size - stays.size - 1]
    does_stay = word == phrase[unmatched - 1]
    if does_stay { unmatched -= 1 } else if not strikes.may_leave_out(word) { return none }
    stays.insert(0, does_stay)
  }

  stays
}
