// Why no letter or figure is lost as a line is put in capitals, split and trimmed.
part of words

proof fn case_is_ignored(text: [u8], capitals: [u8]) {
  require capitals.size == text.size,
    every at in 0..text.size { capitals[at] == text[at].upper_ascii() }
  claim spelling(capitals) == spelling(text)
}

proof fn marks_have_no_letters(marks: [u8]) {
  require every byte in marks { not byte.is_letter() and not byte.is_digit() }
  claim spelling(marks).size == 0
}

proof fn letters_of_parts(text: [u8], start: Int, end: Int) {
  require 0 <= start <= end <= text.size
  claim spelling(text)
    == spelling(text[..start]) + spelling(text[start..end]) + spelling(text[end..])
}

proof fn splitting_keeps_letters(text: [u8]) {
  decreases text.size
  claim text.word_list().flat_map(word => spelling(word)) == spelling(text)

  start = text.word_start(0)
  marks_have_no_letters(text[..start])
  if start < text.size {
    end = text.word_end(start + 1)
    splitting_keeps_letters(text[end..])
  }
}

proof fn trimming_keeps_letters(word: [u8]) {
  claim spelling(word.trim_chars(loose_marks)) == spelling(word)

  end = word.skip_back(loose_marks)
  start = word[..end].skip(0, loose_marks)
  letters_of_parts(word, start, end)

  // Only marks come off the start.
  marks_have_no_letters(word[..start])

  // The same goes for the end.
  marks_have_no_letters(word[end..])
}
