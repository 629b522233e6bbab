// Why each draft is a real way to send its words, and why no other way is cheaper.
part of trim

spec fn picked(words: [Text], stays: [Bool], wanted: Bool) -> [Text] {
  claim result.size <= words.size

  if words.is_empty() or stays.is_empty() { return [] }
  before = picked(words[..words.size - 1], stays[..stays.size - 1], wanted)
  if stays[stays.size - 1] == wanted { before + [words[words.size - 1]] } else { before }
}

// Whether `stays` keeps just `staying`, and only drops words that may go.
spec fn is_choice(strikes: Strikes, words: [Text], stays: [Bool], staying: [Text]) -> Bool {
  stays.size == words.size
    and picked(words, stays, true) == staying
    and every word in picked(words, stays, false) { may_go(strikes, word) }
}

spec fn is_draft_of(book: Book, strikes: Strikes, words: [Text], draft: Draft) -> Bool {
  is_choice(strikes, words, draft.stays, book.reading(draft.wording))
    and draft.wording.size <= draft.size == book.reading(draft.wording).size
    and draft.price == wording_price(draft.wording)
    and every word in draft.wording { shorten.is_allowed(book, strikes.declined, word) }
}

// Whether `words` can be trimmed to `staying`, keeping the later of two words wherever either would
// do. That's how the search works, and `any_split_leaves` shows that it misses nothing.
spec fn leaves(strikes: Strikes, words: [Text], staying: [Text]) -> Bool {
  claim if result { staying.size <= words.size }

  last = words.last() else return staying.is_empty()
  rest = words[..words.size - 1]
  if staying.last() == last { return leaves(strikes, rest, staying[..staying.size - 1]) }
  may_go(strikes, last) and leaves(strikes, rest, staying)
}

// Where the shortest end of `words` that can be trimmed to `phrase` starts, or -1 if none can.
spec fn match_start(strikes: Strikes, words: [Text], phrase: [Text]) -> Int {
  claim -1 <= result <= words.size
  claim phrase.is_empty() or result < words.size

  if phrase.is_empty() { return words.size }
  last = words.last() else return -1
  rest = words[..words.size - 1]
  if phrase.last() == last { return match_start(strikes, rest, phrase[..phrase.size - 1]) }
  if may_go(strikes, last) { match_start(strikes, rest, phrase) } else { -1 }
}

spec fn row_beats(row: [Draft?], size: Int, price: Int) -> Bool {
  0 <= size < row.size and row[size] is some(draft) and draft.price <= price
}

spec fn can_send(book: Book, strikes: Strikes, words: [Text], wording: [WireWord]) -> Bool {
  leaves(strikes, words, book.reading(wording))
    and every word in wording { shorten.is_allowed(book, strikes.declined, word) }
}

spec fn is_row(book: Book, strikes: Strikes, words: [Text], row: [Draft?]) -> Bool {
  row.size == words.size + 1
    and (every size in 0..row.size {
      if row[size] is some(draft) {
        draft.size == size and is_draft_of(book, strikes, words, draft)
      }
    })
    and every other: List<WireWord> {
      if can_send(book, strikes, words, other) {
        row_beats(row, book.reading(other).size, wording_price(other))
      }
    }
}

spec fn are_rows(book: Book, strikes: Strikes, words: [Text], rows: [List<Draft?>]) -> Bool {
  rows.size == words.size
    and every end in 0..rows.size { is_row(book, strikes, words[..end], rows[end]) }
}

spec fn is_ending(book: Book, strikes: Strikes, words: [Text], last: Draft) -> Bool {
  1 <= last.stays.size <= words.size
    and is_draft_of(book, strikes, words[words.size - last.stays.size..], last)
}

spec fn has_ending(lasts: [Draft], covers: Int, size: Int, price: Int) -> Bool {
  any last in lasts {
    last.stays.size == covers and last.size == size and last.price <= price
  }
}

spec fn has_ending_for(
  strikes: Strikes,
  words: [Text],
  lasts: [Draft],
  phrase: [Text],
  price: Int,
) -> Bool {
  start = match_start(strikes, words, phrase)
  phrase.last() != words.last()
    or start < 0
    or has_ending(lasts, words.size - start, phrase.size, price)
}

spec fn are_endings(book: Book, strikes: Strikes, words: [Text], lasts: [Draft]) -> Bool {
  words.size > 0
    and (every last in lasts { is_ending(book, strikes, words, last) })
    and (not may_go(strikes, words[words.size - 1]) or has_ending(lasts, 1, 0, 0))
    and every word: WireWord {
      if shorten.is_allowed(book, strikes.declined, word) {
        has_ending_for(strikes, words, lasts, book.meaning(word), word_price(word))
      }
    }
}

// The draft that `last` has to follow, if `size` words are to stay in all.
spec fn draft_before(rows: [List<Draft?>], last: Draft, size: Int) -> Draft? {
  end = rows.size - last.stays.size
  if 0 <= end < rows.size and 0 <= size - last.size < rows[end].size {
    rows[end][size - last.size]
  } else {
    none
  }
}

spec fn is_join(rows: [List<Draft?>], last: Draft, size: Int, draft: Draft) -> Bool {
  draft_before(rows, last, size) is some(first)
    and draft.stays == first.stays + last.stays
    and draft.size == size
    and draft.price == first.price + last.price
    and draft.wording == first.wording + last.wording
}

spec fn is_no_worse_than_join(rows: [List<Draft?>], last: Draft, size: Int, found: Draft?) -> Bool {
  first = draft_before(rows, last, size) else return true
  found is some(draft) and draft.price <= first.price + last.price
}

spec fn is_best_join(rows: [List<Draft?>], lasts: [Draft], size: Int, found: Draft?) -> Bool {
  (found is not some(draft) or any last in lasts { is_join(rows, last, size, draft) })
    and every last in lasts { is_no_worse_than_join(rows, last, size, found) }
}

proof fn picking_splits(words: [Text], stays: [Bool]) {
  require stays.size == words.size
  claim is_split(words, picked(words, stays, true), picked(words, stays, false))

  if words.size > 0 {
    picking_splits(words[..words.size - 1], stays[..stays.size - 1])
  }
}

proof fn picking_in_two(words: [Text], first: [Bool], last: [Bool], wanted: Bool) {
  require first.size + last.size == words.size
  claim picked(words, first + last, wanted)
    == picked(words[..first.size], first, wanted) + picked(words[first.size..], last, wanted)
  decreases last.size

  if last.size > 0 {
    picking_in_two(words[..words.size - 1], first, last[..last.size - 1], wanted)
  }
}

// If the last word that stays may go, then it can go as well.
proof fn one_more_can_go(strikes: Strikes, words: [Text], staying: [Text]) {
  require leaves(strikes, words, staying), staying.size > 0
  require may_go(strikes, staying[staying.size - 1])
  claim leaves(strikes, words, staying[..staying.size - 1])
  decreases words.size

  rest = words[..words.size - 1]
  fewer = staying[..staying.size - 1]
  if staying.last() != words.last() { one_more_can_go(strikes, rest, staying) }
  if fewer.last() == words.last() { one_more_can_go(strikes, rest, fewer) }
}

proof fn any_split_leaves(strikes: Strikes, words: [Text], staying: [Text], left_out: [Text]) {
  require is_split(words, staying, left_out), every word in left_out { may_go(strikes, word) }
  claim leaves(strikes, words, staying)
  decreases words.size

  if words.last() is some(last) {
    rest = words[..words.size - 1]
    if staying.last() == last and is_split(rest, staying[..staying.size - 1], left_out) {
      any_split_leaves(strikes, rest, staying[..staying.size - 1], left_out)
    } else {
      any_split_leaves(strikes, rest, staying, left_out[..left_out.size - 1])
      if staying.last() == last { one_more_can_go(strikes, rest, staying) }
    }
  }
}

proof fn the_last_phrase_matches(strikes: Strikes, words: [Text], before: [Text], phrase: [Text]) {
  require leaves(strikes, words, before + phrase)
  claim match_start(strikes, words, phrase) >= 0
    and leaves(strikes, words[..match_start(strikes, words, phrase)], before)
  decreases words.size

  if phrase.size > 0 {
    rest = words[..words.size - 1]
    if phrase.last() == words.last() {
      the_last_phrase_matches(strikes, rest, before, phrase[..phrase.size - 1])
    } else {
      the_last_phrase_matches(strikes, rest, before, phrase)
    }
  }
}

proof fn a_join_is_a_draft(
  book: Book,
  strikes: Strikes,
  words: [Text],
  rows: [List<Draft?>],
  last: Draft,
  draft: Draft,
) {
  require are_rows(book, strikes, words, rows), is_ending(book, strikes, words, last)
  require is_join(rows, last, draft.size, draft)
  claim is_draft_of(book, strikes, words, draft)

  if draft_before(rows, last, draft.size) is some(first) {
    picking_in_two(words, first.stays, last.stays, true)
    picking_in_two(words, first.stays, last.stays, false)
  }
}

// Any wording ends as one of the endings does, and the rest of it is no better than an earlier row.
proof fn nothing_beats_the_joins(
  book: Book,
  strikes: Strikes,
  words: [Text],
  rows: [List<Draft?>],
  lasts: [Draft],
  found: Draft?,
  other: List<WireWord>,
) {
  require are_rows(book, strikes, words, rows), are_endings(book, strikes, words, lasts)
  require can_send(book, strikes, words, other)
  require is_best_join(rows, lasts, book.reading(other).size, found)
  claim found is some(draft) and draft.price <= wording_price(other)

  reading = book.reading(other)
  if reading.last() == words.last() {
    word = other[other.size - 1]
    before = other[..other.size - 1]
    phrase = book.meaning(word)
    the_last_phrase_matches(strikes, words, book.reading(before), phrase)
    end = match_start(strikes, words, phrase)
    prove is_row(book, strikes, words[..end], rows[end])

    // One of the endings sends that phrase for no more.
    prove has_ending_for(strikes, words, lasts, phrase, word_price(word))
  } else {
    // The last word is left out, so the same wording does for the words before it.
    prove can_send(book, strikes, words[..words.size - 1], other)
  }
}

proof fn best_joins_make_a_row(
  book: Book,
  strikes: Strikes,
  words: [Text],
  rows: [List<Draft?>],
  lasts: [Draft],
  row: [Draft?],
) {
  require are_rows(book, strikes, words, rows), are_endings(book, strikes, words, lasts)
  require row.size == words.size + 1
  require every size in 0..row.size { is_best_join(rows, lasts, size, row[size]) }
  claim is_row(book, strikes, words, row)

  prove every size in 0..row.size {
    if row[size] is some(draft) {
      draft.size == size and is_draft_of(book, strikes, words, draft)
    }
  } by {
    if row[size] is some(joined)
        and lasts.first_where(last => is_join(rows, last, size, joined)) is some(last) {
      a_join_is_a_draft(book, strikes, words, rows, last, joined)
    }
  }

  prove every other: List<WireWord> {
    if can_send(book, strikes, words, other) {
      row_beats(row, book.reading(other).size, wording_price(other))
    }
  } by {
    nothing_beats_the_joins(book, strikes, words, rows, lasts, row[book.reading(other).size], other)
  }
}

proof fn no_trim_beats_the_row(
  book: Book,
  strikes: Strikes,
  message: [Text],
  row: [Draft?],
  other: Trim,
) {
  require is_row(book, strikes, message, row), is_trim_of(book, strikes, message, other)
  claim row_beats(row, message.size - other.left_out.size, wording_price(other.wording))

  any_split_leaves(strikes, message, book.reading(other.wording), other.left_out)
}
