// Why the plan's wording is the cheapest, and why each of its code words saves money.
part of shorten

spec fn occurs_at(message: [Text], part: [Text], at: Int) -> Bool {
  0 <= at and at + part.size <= message.size and message[at..at + part.size] == part
}

// Whether `step` is a way on from `at`, with the right total.
spec fn is_step(
  book: Book,
  declined: Set<Text>,
  message: [Text],
  steps: [Step],
  at: Int,
  step: Step,
) -> Bool {
  steps.size == message.size + 1
    and is_allowed(book, declined, step.word)
    and occurs_at(message, book.meaning(step.word), at)
    and step.covers == book.meaning(step.word).size
    and step.total == word_price(step.word) + steps[at + step.covers].total
}

spec fn is_best_step(
  book: Book,
  declined: Set<Text>,
  message: [Text],
  steps: [Step],
  at: Int,
  step: Step,
) -> Bool {
  is_step(book, declined, message, steps, at, step)
    and (book.is_plain(step.word)
      or (book.is_code(step.word)
        and step.total < word_price(book.plain_word(message[at])) + steps[at + 1].total))
    and every word: WireWord {
      if is_allowed(book, declined, word) and occurs_at(message, book.meaning(word), at) {
        step.total <= word_price(word) + steps[at + book.meaning(word).size].total
      }
    }
}

spec fn is_plan(book: Book, declined: Set<Text>, message: [Text], steps: [Step]) -> Bool {
  steps.size == message.size + 1
    and steps[message.size].total == 0
    and every at in 0..message.size { is_best_step(book, declined, message, steps, at, steps[at]) }
}

// By induction on `other`: its first word is one of the ways on that the plan's step is no worse
// than.
proof fn nothing_beats_the_plan(
  book: Book,
  declined: Set<Text>,
  message: [Text],
  steps: [Step],
  at: Int,
  other: [WireWord],
) {
  require is_plan(book, declined, message, steps), 0 <= at <= message.size
  require is_wording_of(book, declined, message[at..], other)
  claim steps[at].total <= wording_price(other)
  decreases other.size

  if other.first() is some(first) {
    meaning = book.meaning(first)
    prove other == [first] + other[1..]
    nothing_beats_the_plan(book, declined, message, steps, at + meaning.size, other[1..])
  }
}

// A code word is only chosen if it beats sending one plain word and then following the plan, and
// that's no worse than sending the whole phrase plainly.
proof fn a_substitution_saves(
  book: Book,
  declined: Set<Text>,
  message: [Text],
  steps: [Step],
  at: Int,
) {
  require is_plan(book, declined, message, steps), 0 <= at < message.size
  claim is_plain_or_saves(book, steps[at].word)

  end = at + steps[at].covers
  plain_words_never_beat_the_plan(book, declined, message, steps, at + 1, end)
  prove message[at..end] == [message[at]] + message[at + 1..end]
}

proof fn plain_words_never_beat_the_plan(
  book: Book,
  declined: Set<Text>,
  message: [Text],
  steps: [Step],
  at: Int,
  end: Int,
) {
  require is_plan(book, declined, message, steps), 0 <= at <= end <= message.size
  claim steps[at].total <= plain_price(book, message[at..end]) + steps[end].total
  decreases end - at

  if at < end {
    plain_words_never_beat_the_plan(book, declined, message, steps, at + 1, end)
  }
}

// The savings add up: a wording costs less than the visitor's own words exactly if it has code.
pub proof fn savings_add_up(book: Book, wording: [WireWord]) {
  require every word in wording { is_plain_or_saves(book, word) }
  claim if wording.any(word => book.is_code(word)) {
    wording_price(wording) < plain_price(book, book.reading(wording))
  } else {
    wording_price(wording) == plain_price(book, book.reading(wording))
  }

  decreases wording.size

  if wording.first() is some(first) {
    prove wording == [first] + wording[1..]
    savings_add_up(book, wording[1..])
  }
}
