// Everything that the clerk says. Which advice to give is chosen in advice.stet. Lines end in LF
// here, and talk.stet turns that into CR LF.
import ./advice { Advice, Remedy }
import ./book { Book }
import ./command { Mistake }
import ./paper
import ./tariff { Quote }
import ./trim { Trim }
import ./visit { Blank, Offer, Refusal, Reply, Visit }
import ./wire { WireWord }

pub fn greeting(allowance: Size) -> Text {
  """
    {paper.heading("THE TELEGRAPH OFFICE", '=')}
    Good day! You have {allowance}d (that's pence) to spend, and I charge by the word.
    Type HELP at any time to hear what I can do.

    {ask_for(:address)}
    """
}

pub const help: Str = """
  TO address     say who the telegram is for
  SAY message    write your message, or write it again
  CUT words      take those words out of your message
  BARGAIN        let me shorten it with the merchant's phrase book
  TRIM           let me leave out small words too, to fit your purse
  YES or NO      approve my suggestion, or keep your own words
  NO word        strike out a code word, or keep a word that I left out
  QUOTE          hear the price again
  SEND           pay, and send the telegram
  BOOK           read the phrase book, or look in it: BOOK money
  TARIFF         see what things cost
  HELP           hear this again
  BYE            leave the counter
  """

pub const farewell: Str = "Good day to you. Next, please!"
pub const too_long: Str = "That won't fit on the form. Something shorter, please."
pub const too_busy: Str = "Every window is busy. Please call again shortly."
pub const too_quiet: Str = "It seems that you've gone. Next, please!"
pub const closing: Str = "The office is closing. Good day to you."

pub fn correct(mistake: Mistake) -> Text {
  match mistake {
    :unknown_command => "I beg your pardon? Begin an address with TO, and a message with SAY.\n"
      + "Type HELP to hear what else I can do."
    :no_address => ask_for(:address)
    :no_message => ask_for(:message)
    // Only printable ASCII is echoed, since anything else might upset the terminal.
    :unsendable(character) if character is '!'..='~' =>
      "The wire has no signal for {character}. Please spell it out."
    :unsendable(_) => "The wire has no accents or special signs. Please use A to Z and 0 to 9."
  }
}

// `visit` is as the reply left it.
pub fn announce(reply: Reply, visit: Visit) -> Text {
  var speech = describe(reply, visit)
  if advice.choose(reply, visit) is some(chosen) { speech.add(advise(chosen)) }
  speech
}

fn describe(reply: Reply, visit: Visit) -> Text {
  match reply {
    :wanted(blank) => ask_for(blank)
    :quote(quote) => describe_quote(quote, visit)
    :offer(offer) => describe_offer(offer, visit)
    :no_saving(quote) => "The book can save you nothing more.\n{describe_quote(quote, visit)}"
    :refused(refusal) => describe_refusal(refusal, visit)
    :sent(receipt) => """
      Tap, tap, tap... and it's gone!

      {paper.telegram(receipt)}

      You have {visit.purse}d left. {what_next(visit.purse)}
      """
  }
}

fn what_next(purse: Size) -> Text {
  if purse < tariff.lowest_price { return "That won't buy another, so type BYE to leave." }
  "Type TO to start another, or BYE to leave."
}

table ask_for(blank: Blank) -> Str {
  :address => "Who is it for? Type TO and an address, such as: TO Aunt May, Leeds"
  :message => "What's the message? Type SAY and your words, such as: SAY Arrived safely"
}

fn describe_quote(quote: Quote, visit: Visit) -> Text {
  note = if visit.wording.any(word => word.is_quoted) {
    "\nInverted commas show that your word isn't code. They count as a word."
  } else {
    ""
  }

  """
    {paper.field("To", visit.address.join(" "))}
    {paper.field("Message", wire.print(visit.wording))}{paper.left_out_line(visit.left_out)}{note}
    I count {quote.address_words.with_noun("word", "words")} in the address and {quote.message_words} in the message.
    With handling, that comes to {quote.pence}d, and you have {visit.purse}d.
    """
}

fn describe_offer(offer: Offer, visit: Visit) -> Text {
  Trim { wording, left_out } = offer.trim
  codes = code_words(wording, visit.book)
  entries = codes.map(code => "\n" + book_entry(visit.book, code))

  // An offer that leaves words out is introduced differently, and shows how the rest will read.
  (opening, reading_line, how_to_strike) = if left_out.first() is some(small_word) {
    (
      "Let me see which small words we can spare...",
      "\n" + paper.field("Reading", visit.book.expand(wording).join(" ")),
      "To keep a small word, or strike out a code word, name it: NO {small_word}",
    )
  } else {
    code = codes.first() else panic("an offer that leaves nothing out has a code word")
    (
      "Let me see what the merchant's book has for us...",
      "",
      "To strike out just one code word, name it: NO {code}",
    )
  }

  """
    {opening}{paper.left_out_line(left_out)}{entries.join("")}

    {paper.field("Message", wire.print(wording))}{reading_line}
    That would be {offer.price}d in place of {offer.plain_price}d, and you have {visit.purse}d.
    Type YES to approve, or NO to keep your own words.
    {how_to_strike}
    """
}

fn code_words(wording: [WireWord], book: Book) -> List<Text> {
  Set.of(wording.filter(word => book.is_code(word)).map(word => word.text)).keys()
}

fn describe_refusal(refusal: Refusal, visit: Visit) -> Text {
  match refusal {
    :over_budget(price) =>
      "No credit, I'm afraid. That costs {price}d, and you have {visit.purse}d."
    :offer_is_open => "First tell me if you approve my suggestion: YES or NO?"
    :no_offer => "I have no suggestion waiting."
    :not_offered(word) => "{word} isn't one of the code words that I suggested."
    :no_trim_fits(price) =>
      "No trim fits, I'm afraid. The lowest price is {price}d, and you have {visit.purse}d."
    :too_long_to_trim => "I can't trim a message of more than {trim.max_words} words."
    :not_in_message(word) => "{word} isn't one of the words that you wrote in your message."
    :nothing_left => "That would leave no word to send."
    :in_approved_code(word, code) => "{word} is part of {code}, a code word that you approved."
  }
}

// Advice follows the rest of the reply, so it begins with a new line or a space.
fn advise(chosen: Advice) -> Text {
  match chosen {
    :send => "\nType SEND to send it."
    :send_or_bargain => "\nType SEND to send it, or BARGAIN and I'll try to make it cheaper."
    :short(pence, remedy) => describe_shortfall(pence, remedy)
    :ask_for_offer => " Type BARGAIN if you'd like one."
    :bargain_again => "\nType BARGAIN to start again, and CUT it before you say YES."
    :trim_again => "\nType TRIM to start again, and CUT it before you say YES."
    :say_again => "\nTo lose it, SAY your message again."
  }
}

fn describe_shortfall(pence: Int, remedy: Remedy) -> Text {
  short = "\nYou're {pence}d short"
  match remedy {
    :leave => "{short}, and the cheapest telegram is {tariff.lowest_price}d. Type BYE to leave."
    :shorten_address => "{short}, and the address is too long. Type TO and a shorter one."
    :bargain => "{short}. Type BARGAIN and I'll try to make it cheaper."
    :trim => "{short}. Type TRIM and I'll see which small words we can spare."
    :cut => "{short}, I'm afraid. CUT a word out, or SAY it in fewer words."
    :reword => "{short}, I'm afraid. SAY it in fewer or shorter words."
  }
}

pub fn tariff_card() -> Text {
  """
    THE TARIFF (d stands for pence)
      Handling, for each telegram    {tariff.handling_fee}d
      Each word of the address       {tariff.address_rate}d
      Each word of the message       {tariff.message_rate}d
    A long word counts once for every {tariff.letters_per_word} letters or part of {tariff.letters_per_word}. With a
    figure in it, it counts once for every {tariff.figures_per_word} characters or part of {tariff.figures_per_word}.
    If one of your own words is a code word in the book, it goes in
    inverted commas, and those count as one more word.
    Punctuation isn't sent. If you need a full stop, write STOP.
    If you approve, TRIM may leave out these small words:
    {paper.indented(trim.small_words.join(" "))}
    """
}

pub fn book_page(book: Book, terms: [Text]) -> Text {
  codes = book.search(terms)
  if codes.is_empty() {
    return "The book has nothing for that. Type BOOK to read all of it."
  }

  entries = codes.map(code => book_entry(book, code))
  "THE MERCHANT'S PHRASE BOOK\n{entries.join("\n")}"
}

fn book_entry(book: Book, code: Str) -> Text {
  "  {code.pad_end(10)} {book.phrases[code].join(" ")}"
}
