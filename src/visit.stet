// One visitor's dealings at the counter: their purse, the form that they're filling in, and the
// rules for sending it. `Visit.answer` is the only way to change any of those. What it promises is
// spelled out in rules/visit.stet, by subject.
import ./book { Book }
import ./shorten
import ./tariff { Item, Quote }
import ./trim { Outcome, Strikes, Trim }
import ./wire { WireWord }

part rules/visit, proofs/visit

// It's unique, so that nobody can keep a copy with a fuller purse.
pub unique type Visit {
  pub readonly book: read Book,
  pub readonly purse: Size,  // the pence that are left of the allowance
  pub readonly address: List<Text> = [],
  pub readonly message: List<Text> = [],  // the visitor's own words
  pub readonly wording: List<WireWord> = [],  // what would go down the wire
  pub readonly left_out: List<Text> = [],  // the small words that they've agreed to lose
  pub readonly quoted: Int? = none,  // the price that the visitor was given, while it stands
  pub readonly offer: Offer? = none,  // the suggestion that is waiting for a yes or a no
}
  claim every method { @purse <= old @purse }
  // The wording says all of the message but the small words that are left out, and never none of
  // it.
  claim trim.is_split(@message, @book.reading(@wording), @left_out)
  claim every word in @left_out { trim.is_small(word) }
  claim @left_out.is_empty() or @left_out.size < @message.size
  // No word is charged for inverted commas that it doesn't need, and every code word saves money.
  claim every word in @wording { shorten.is_plain_or_saves(@book, word) }
  // Only a form that's filled in has a quote or an offer, and never both.
  claim if @quoted is not none or @offer is not none { @address.size > 0 and @message.size > 0 }
  claim @quoted is none or @offer is none
  claim if @quoted is some(pence) { pence == tariff.telegram_price(@address, @wording) }
  // An open offer is a cheaper way to send the message, which is on the form as it was written.
  claim if @offer is some(offer) {
    is_as_written(@book, @wording, @left_out)
      and is_cheapest_trim(@book, offer.strikes, @message, offer.trim)
      and saves_money(@book, offer.trim, @wording)
      and offer.has_right_prices(@address, @wording)
      and offer.remembers_little(@book)
  }

pub fn Visit.new(book: Book, allowance: Size) -> Visit {
  claim result.purse == allowance and result.quoted is none and result.offer is none
  claim result.address.is_empty() and result.message.is_empty() and identical(result.book, book)
  claim result.left_out.is_empty()

  Visit { book, purse: allowance }
}

pub type Request =
  | address(List<Text>)
  | message(List<Text>)
  | cut(List<Text>)  // these words, wherever they stand in the message
  | quote
  | bargain
  | trim
  | approve              // the whole offer
  | reject               // the whole offer
  | decline(List<Text>)  // some of its code words, or of the words that it leaves out
  | send

pub type Reply =
  | quote(Quote)
  | offer(Offer)
  | no_saving(Quote)  // Bargaining found nothing better than the visitor's own words.
  | sent(Receipt)
  | wanted(Blank)
  | refused(Refusal)

// The part of the form that has to be filled in next.
pub type Blank = address | message

pub type Refusal =
  | over_budget(price: Int)
  | offer_is_open
  | no_offer
  | not_offered(word: Text)
  | no_trim_fits(lowest_price: Int)
  | too_long_to_trim
  | not_in_message(word: Text)
  | nothing_left
  | in_approved_code(word: Text, code: Text)

pub data Offer {
  trim: Trim,  // which leaves nothing out, if the book alone was used
  strikes: Strikes,
  price: Int,
  plain_price: Int,  // what the whole message costs with no substitutions
}

// The strikes so far, and `words` as well.
fn Offer.strikes_with(self, book: Book, words: [Text]) -> Strikes {
  claim every word: Text {
    result.declined.has(word)
      == (@strikes.declined.has(word) or (words.has(word) and @uses_code(book, word)))
  }

  claim every word: Text {
    result.kept.has(word)
      == (@strikes.kept.has(word) or (words.has(word) and @trim.left_out.has(word)))
  }

  var strikes = @strikes
  for word in Set.of(words) {  // A word that's named many times is only looked for once.
    if @has_code(book, word) { strikes.declined.add(word) }
    if @trim.left_out.has(word) { strikes.kept.add(word) }
  }

  strikes
}

fn Offer.has_code(self, book: Book, text: Str) -> Bool {
  claim result == @uses_code(book, text)

  word = WireWord { text }
  book.is_code(word) and @trim.wording.has(word)
}

pub data Receipt {
  address: List<Text>,
  wording: List<WireWord>,
  reading: List<Text>,
  left_out: List<Text>,
  items: List<Item>,
  total: Int,
}

pub fn Visit.answer(edit self, request: Request) -> Reply {
  claim keeps_form_rules(old self, request, result, self)
  claim keeps_paying_rules(old self, request, result, self)
  claim keeps_telegram_rules(old self, result)
  claim keeps_offer_rules(old self, request, result, self)
  claim keeps_approval_rules(old self, request, result, self)
  claim keeps_cut_rules(old self, request, result, self)
  claim keeps_refusal_rules(old self, request, result, self)

  match request {
    :address(words) => {
      offer = @offer.take()
      @quoted = none
      @address = words
      if offer is some(open) and @blank() is none {
        @make_offer(open.trim, open.strikes)
      } else {
        @review()
      }
    }
    :message(words) => {
      @start_again(@book.plain_wording(words), new_message: words)
      @review()
    }
    :cut(words) => if @message.is_empty() { @review() } else { @cut(words) }
    :quote => @review()
    :bargain => if @blank() is some(blank) { :wanted(blank) } else { @bargain(Strikes {}) }
    :trim => if @blank() is some(blank) { :wanted(blank) } else { @trim(Strikes {}) }
    :approve => {
      offer = @offer.take() else return :refused(:no_offer)
      @wording = offer.trim.wording
      @left_out = offer.trim.left_out
      :quote(@give_quote())
    }
    :reject => if @offer.take() is none { :refused(:no_offer) } else { :quote(@give_quote()) }
    :decline(words) => @decline(words)
    :send => @send()
  }
}

fn Visit.blank(self) -> Blank? {
  if @address.is_empty() { :address } else if @message.is_empty() { :message } else { none }
}

// Puts the whole message on the form, which ends any quote or offer, and whatever was approved.
// `plain` is its wording with no code. The caller passes that, since it may have it already.
fn Visit.start_again(edit self, take plain: List<WireWord>, take new_message: List<Text>? = none) {
  proved require @book.reading(plain) == (new_message else @message)
  proved require every word in plain { @book.is_plain(word) }

  @quoted = none
  @offer = none
  @left_out = []
  @wording = plain
  if take new_message is some(words) { @message = words }
}

// Says where things stand.
fn Visit.review(edit self) -> Reply {
  if @blank() is some(blank) { return :wanted(blank) }
  if @offer is some(offer) { :offer(offer) } else { :quote(@give_quote()) }
}

fn Visit.give_quote(edit self) -> Quote {
  proved require @blank() is none and @offer is none

  quote = tariff.quote(@address, @wording)
  @quoted = quote.pence
  quote
}

// Takes any code words off the form, so that turning the offer down leaves the visitor's own words.
fn Visit.bargain(edit self, strikes: Strikes) -> Reply {
  proved require @blank() is none and are_known(@book, strikes)

  wording = shorten.cheapest(@book, strikes.declined, @message)
  if not wording.any(word => @book.is_code(word)) {
    @start_again(wording)
    return :no_saving(@give_quote())
  }

  @start_again(@book.plain_wording(@message))
  proof shorten.savings_add_up(@book, wording)
  proof shorten.savings_add_up(@book, @wording)

  // No strike from this offer leads to a trim, so there's no need to remember the kept words.
  @make_offer(Trim { left_out: [], wording }, Strikes { declined: strikes.declined })
}

// Whether TRIM would get an answer, and not a refusal.
pub fn Visit.can_trim(self) -> Bool {
  claim result == not @has_reason_to_refuse(:trim)

  @blank() is not none or (@message.size <= trim.max_words and @best_trim(Strikes {}) is :fits(_))
}

fn Visit.best_trim(self, strikes: Strikes) -> Outcome {
  trim.best(@book, strikes, @message, @address, @purse)
}

// Like bargaining, this puts the whole message back on the form, unless it's refused.
fn Visit.trim(edit self, strikes: Strikes) -> Reply {
  proved require @blank() is none and are_known(@book, strikes)

  if @message.size > trim.max_words { return :refused(:too_long_to_trim) }
  match @best_trim(strikes) {
    :too_dear(price) => :refused(:no_trim_fits(price))
    :fits(found) if found.left_out.is_empty() => @bargain(strikes)
    :fits(found) => {
      @start_again(@book.plain_wording(@message))

      // The whole message can't fit, or nothing would be left out. So the trim costs less.
      prove trim.is_trim_of(@book, strikes, @message, Trim { left_out: [], wording: @wording })
      @make_offer(found, strikes)
    }
  }
}

fn Visit.make_offer(edit self, take offered: Trim, strikes: Strikes) -> Reply {
  proved require @blank() is none and @quoted is none and is_as_written(@book, @wording, @left_out)
  proved require is_cheapest_trim(@book, strikes, @message, offered)
  proved require saves_money(@book, offered, @wording) and are_known(@book, strikes)

  proof no_more_than_the_book(@book, strikes.declined)
  price = tariff.quote(@address, offered.wording).pence
  plain_price = tariff.quote(@address, @wording).pence
  offer = Offer { trim: offered, strikes, price, plain_price }
  @offer = offer
  :offer(offer)
}

fn Visit.decline(edit self, words: [Text]) -> Reply {
  offer = @offer else return :refused(:no_offer)
  for word in words {
    if not (offer.has_code(@book, word) or offer.trim.left_out.has(word)) {
      return :refused(:not_offered(word))
    }
  }

  strikes = offer.strikes_with(@book, words)
  if offer.trim.left_out.is_empty() { @bargain(strikes) } else { @trim(strikes) }
}

// Whether a cut of some one word would be accepted, and would lower the price.
pub fn Visit.can_cut_for_less(self) -> Bool {
  claim result == any word: Text { @is_cut_for_less(word) }

  proof which_cuts_save(self)

  // A cut has to leave a word to send.
  reading = @book.expand(@wording)
  if reading.all(word => word == reading[0]) { return false }

  in_code = Set.of(@book.expand(@wording.filter(sent => @book.is_code(sent))))
  @wording.any(sent => {
    not @book.is_code(sent) and not in_code.has(sent.text) and tariff.word_price(sent) > 0
  })
}

fn Visit.cut(edit self, words: [Text]) -> Reply {
  written = Set.of(@message)
  if words.first_where(word => not written.has(word)) is some(missing) {
    return :refused(:not_in_message(missing))
  }

  named = Set.of(words)
  if @book.expand(@wording).all(word => named.has(word)) { return :refused(:nothing_left) }

  // An approved code word has to stay, and it can't be sent without all of its phrase.
  for sent in @wording {
    if @book.is_code(sent)
        and @book.phrases[sent.text].first_where(word => named.has(word)) is some(coded) {
      return :refused(:in_approved_code(coded, sent.text))
    }
  }

  proof cutting_plain_words_cuts_the_reading(@book, @wording, words)
  proof cutting_keeps_the_code(@book, @wording, words)
  proof cutting_keeps_the_split(@message, @book.reading(@wording), @left_out, words)
  @quoted = none
  @offer = none
  @message = @message.filter(word => not named.has(word))
  @wording = @wording.filter(word => @book.is_code(word) or not named.has(word.text))
  @left_out = @left_out.filter(word => not named.has(word))
  @review()
}

fn Visit.send(edit self) -> Reply {
  if @offer is not none { return :refused(:offer_is_open) }
  price = @quoted else return @review()
  if price > @purse { return :refused(:over_budget(price)) }

  receipt = Receipt {
    address: @address,
    wording: @wording,
    reading: @book.expand(@wording),
    left_out: @left_out,
    items: tariff.itemize(@address, @wording),
    total: price,
  }

  @purse -= price
  @address = []
  @message = []
  @wording = []
  @left_out = []
  @quoted = none
  :sent(receipt)
}
