// Why the plan's wording is the cheapest.
part of shorten

spec fn occurs_at(message: [Text], part: [Text], at: Int) -> Bool {
  0 <= at and at + part.size <= message.size and message[at..at + part.size] == part
}

// Whether `step` is a way on from `at`, with the right total.
spec fn is_step(
  book: Book,
  declined: [Text],
  message: [Text],
  steps: [Step],
  at: Int,
  step: Step,
) -> Bool {
  steps.size == message.size + 1
    and is_allowed(book, declined, step.word)
    and occurs_at(message, book.meaning(step.word), at)
    and step.covers == book.meaning(step.word).size
    and step.total == word_price(step.word) + steps[at + step.covers].total
}

spec fn is_best_step(
  book: Book,
  declined: [Text],
  message: [Text],
  steps: [Step],
  at: Int,
  step: Step,
) -> Bool {
  is_step(book, declined, message, steps, at, step) and every word: WireWord {
    if is_allowed(book, declined, word) and occurs_at(message, book.meaning(word), at) {
      step.total <= word_price(word) + steps[at + book.meaning(word).size].total
    }
  }
}

spec fn is_plan(book: Book, declined: [Text], message: [Text], steps: [Step]) -> Bool {
  steps.size == message.size + 1
    and steps[message.size].total == 0
    and every at in 0..message.size { is_best_step(book, declined, message, steps, at, steps[at]) }
}

// By induction on `other`: its first word is one of the ways on that the plan's step is no worse
// than.
proof fn nothing_beats_the_plan(
  book: Book,
  declined: [Text],
  message: [Text],
  steps: [Step],
  at: Int,
  other: [WireWord],
) {
  require is_plan(book, declined, message, steps), 0 <= at <= message.size
  require is_wording_of(book, declined, message[at..], other)
  claim steps[at].total <= wording_price(other)
  decreases other.size

  if other.first() is some(first) {
    meaning = book.meaning(first)
    prove other == [first] + other[1..]
    nothing_beats_the_plan(book, declined, message, steps, at + meaning.size, other[1..])
  }
}
