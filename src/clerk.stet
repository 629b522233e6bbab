// Everything that the clerk says. Lines end in LF here, and talk.stet turns that into CR LF.
import ./book { Book }
import ./command { Mistake }
import ./tariff

pub const greeting: Str = """
  ================  THE TELEGRAPH OFFICE  ================
  Good day! Type HELP to hear what I can do.
  """

pub const help: Str = """
  BOOK           read the phrase book, or look in it: BOOK money
  TARIFF         see what things cost
  HELP           hear this again
  BYE            leave the counter
  """

pub const farewell: Str = "Good day to you. Next, please!"
pub const too_long: Str = "That won't fit on the form. Something shorter, please."
pub const too_busy: Str = "Every window is busy. Please call again shortly."
pub const too_quiet: Str = "It seems that you've gone. Next, please!"
pub const closing: Str = "The office is closing. Good day to you."

pub fn correct(mistake: Mistake) -> Text {
  match mistake {
    :unknown_command => "I beg your pardon? Type HELP to hear what I can do."
    // Only printable ASCII is echoed, since anything else might upset the terminal.
    :unsendable(character) if character is '!'..='~' =>
      "The wire has no signal for {character}. Please spell it out."
    :unsendable(_) => "The wire has no accents or special signs. Please use A to Z and 0 to 9."
  }
}

pub fn tariff_card() -> Text {
  """
    THE TARIFF (d stands for pence)
      Handling, for each telegram    {tariff.handling_fee}d
      Each word of the address       {tariff.address_rate}d
      Each word of the message       {tariff.message_rate}d
    A long word counts once for every {tariff.letters_per_word} letters or part of {tariff.letters_per_word}. With a
    figure in it, it counts once for every {tariff.figures_per_word} characters or part of {tariff.figures_per_word}.
    Punctuation isn't sent. If you need a full stop, write STOP.
    """
}

pub fn book_page(book: Book, terms: [Text]) -> Text {
  codes = book.search(terms)
  if codes.is_empty() {
    return "The book has nothing for that. Type BOOK to read all of it."
  }

  entries = codes.map(code => "  {code.pad_end(10)} {book.phrases[code].join(" ")}")
  "THE MERCHANT'S PHRASE BOOK\n{entries.join("\n")}"
}
