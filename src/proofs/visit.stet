// Why the wording still says the message after the same words are cut from both, and keeps its
// code words.
part of visit

proof fn cutting_keeps_the_split(message: [Text], staying: [Text], left_out: [Text], cut: [Text]) {
  require trim.is_split(message, staying, left_out)
  claim trim.is_split(without(message, cut), without(staying, cut), without(left_out, cut))
  decreases message.size

  if message.last() is some(last) {
    rest = message[..message.size - 1]
    if staying.last() == last and trim.is_split(rest, staying[..staying.size - 1], left_out) {
      cutting_keeps_the_split(rest, staying[..staying.size - 1], left_out, cut)
    } else {
      cutting_keeps_the_split(rest, staying, left_out[..left_out.size - 1], cut)
    }
  }
}

proof fn cutting_plain_words_cuts_the_reading(book: Book, wording: [WireWord], cut: [Text]) {
  require every sent in wording {
    if book.is_code(sent) {
      every word in book.meaning(sent) { not cut.has(word) }
    }
  }

  claim book.reading(wording_without(book, wording, cut)) == without(book.reading(wording), cut)
  decreases wording.size

  if wording.last() is some(last) {
    rest = wording[..wording.size - 1]
    prove wording == rest + [last]
    cutting_plain_words_cuts_the_reading(book, rest, cut)
  }
}

proof fn cutting_keeps_the_code(book: Book, wording: [WireWord], cut: [Text]) {
  claim code_in(book, wording_without(book, wording, cut)) == code_in(book, wording)
  decreases wording.size

  if wording.last() is some(last) {
    rest = wording[..wording.size - 1]
    cutting_keeps_the_code(book, rest, cut)
  }
}
