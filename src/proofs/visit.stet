// Why the wording still says the message after the same words are cut from both, and keeps its
// code words, which cuts lower its price, and why there are no more strikes than code words.
part of visit

proof fn cutting_keeps_the_split(message: [Text], staying: [Text], left_out: [Text], cut: [Text]) {
  require trim.is_split(message, staying, left_out)
  claim trim.is_split(without(message, cut), without(staying, cut), without(left_out, cut))
  decreases message.size

  if message.last() is some(last) {
    rest = message[..message.size - 1]
    if staying.last() == last and trim.is_split(rest, staying[..staying.size - 1], left_out) {
      cutting_keeps_the_split(rest, staying[..staying.size - 1], left_out, cut)
    } else {
      cutting_keeps_the_split(rest, staying, left_out[..left_out.size - 1], cut)
    }
  }
}

proof fn cutting_plain_words_cuts_the_reading(book: Book, wording: [WireWord], cut: [Text]) {
  require every sent in wording {
    if book.is_code(sent) {
      every word in book.meaning(sent) { not cut.has(word) }
    }
  }

  claim book.reading(wording_without(book, wording, cut)) == without(book.reading(wording), cut)
  decreases wording.size

  if wording.last() is some(last) {
    rest = wording[..wording.size - 1]
    prove wording == rest + [last]
    cutting_plain_words_cuts_the_reading(book, rest, cut)
  }
}

proof fn cutting_keeps_the_code(book: Book, wording: [WireWord], cut: [Text]) {
  claim code_in(book, wording_without(book, wording, cut)) == code_in(book, wording)
  decreases wording.size

  if wording.last() is some(last) {
    rest = wording[..wording.size - 1]
    cutting_keeps_the_code(book, rest, cut)
  }
}

// A cut only saves money on a word that's sent as itself, and is only accepted if no code word
// stands for it and some other word is left.
proof fn which_cuts_save(visit: Visit) {
  spec book = visit.book
  spec wording = visit.wording
  claim every word: Text {
    visit.is_cut_for_less(word)
      == (is_charged_plainly(book, wording, word)
        and not visit.is_in_code(word)
        and not visit.would_leave_nothing([word]))
  } by {
    plain_words_are_read(book, wording, word)
  }

  claim every word: Text {
    if visit.is_cut_for_less(word) { book.reading(wording).has(word) }
  }

  claim every word: Text {
    book.reading(code_in(book, wording)).has(word) == visit.is_in_code(word)
  } by {
    code_reads_as_its_phrases(book, wording, word)
  }
}

spec fn is_charged_plainly(book: Book, wording: [WireWord], word: Text) -> Bool {
  any sent in wording {
    not book.is_code(sent) and sent.text == word and tariff.word_price(sent) > 0
  }
}

proof fn plain_words_are_read(book: Book, wording: [WireWord], word: Text) {
  claim if is_charged_plainly(book, wording, word) { book.reading(wording).has(word) }

  decreases wording.size

  if wording.last() is some(last) {
    rest = wording[..wording.size - 1]
    plain_words_are_read(book, rest, word)
  }
}

proof fn code_reads_as_its_phrases(book: Book, wording: [WireWord], word: Text) {
  claim book.reading(code_in(book, wording)).has(word)
    == any sent in wording { book.is_code(sent) and book.meaning(sent).has(word) }
  decreases wording.size

  if wording.last() is some(last) {
    rest = wording[..wording.size - 1]
    code_reads_as_its_phrases(book, rest, word)
  }
}

proof fn no_more_than_the_book(book: Book, codes: Set<Text>) {
  require every code in codes { book.phrases.has(code) }
  claim codes.size <= book.phrases.size

  pigeonhole(codes.keys(), code => code, book.phrases.keys())
}
