// What the office charges. All money is in pence.
import ./wire { WireWord }

pub const handling_fee = 2
pub const address_rate = 1  // for each chargeable word
pub const message_rate = 2  // for each chargeable word, in code or not
pub const letters_per_word = 10
pub const figures_per_word = 5
pub const lowest_price = handling_fee + address_rate + message_rate

// The least that a telegram to an address can cost, since a message counts as at least one word.
pub fn lowest_price_to(address_words: Int) -> Int {
  handling_fee + address_words * address_rate + message_rate
}

// How many words `text` counts as. A long word counts as several, which limits what's saved by
// running words together.
pub fn chargeable_words(text: Str) -> Size {
  // No word goes free, and a short one is never counted twice.
  claim text.is_empty() or result >= 1
  claim text.size > figures_per_word or result <= 1

  // It counts as the fewest words that would hold it.
  claim if any byte in text.bytes { '0' <= byte <= '9' } {
    (result - 1) * figures_per_word < text.size <= result * figures_per_word
  } else {
    (result - 1) * letters_per_word < text.size <= result * letters_per_word
  }

  has_figures = text.bytes.any(byte => byte.is_digit())
  if has_figures {
    text.size.ceil_div(figures_per_word)
  } else {
    text.size.ceil_div(letters_per_word)
  }
}

// A pair of inverted commas counts as one more word.
pub fn chargeable_on_wire(word: WireWord) -> Int {
  claim word.is_quoted or result == chargeable_words(word.text)
  claim not word.is_quoted or result == chargeable_words(word.text) + 1

  chargeable_words(word.text) + if word.is_quoted { 1 } else { 0 }
}

pub fn word_price(word: WireWord) -> Int {
  claim result >= 0

  chargeable_on_wire(word) * message_rate
}

pub spec fn wording_price(wording: [WireWord]) -> Int { wording.sum(word => word_price(word)) }

pub spec fn telegram_price(address: [Text], wording: [WireWord]) -> Int {
  handling_fee + address.sum(word => chargeable_words(word) * address_rate) + wording_price(wording)
}

pub data Quote { address_words: Int, message_words: Int, pence: Int }

pub spec fn Quote.is_for(self, address: [Text], wording: [WireWord]) -> Bool {
  @address_words == address.sum(word => chargeable_words(word))
    and @message_words == wording.sum(word => chargeable_on_wire(word))
    and @pence == telegram_price(address, wording)
}

pub fn quote(address: [Text], wording: [WireWord]) -> Quote {
  claim result.is_for(address, wording)
  claim result.pence >= handling_fee

  // A visitor who works out the price from the counts gets the same answer.
  claim result.pence
    == handling_fee + result.address_words * address_rate + result.message_words * message_rate

  address_words = address.sum(word => chargeable_words(word))
  message_words = wording.sum(word => chargeable_on_wire(word))
  pence = handling_fee + address_words * address_rate + message_words * message_rate
  Quote { address_words, message_words, pence }
}

pub type Charge = handling | address_word(Text) | message_word(WireWord)

// One line of a bill.
pub data Item { charge: Charge, words: Int, pence: Int }

// Whether `items` charge for handling and then for each word in order, each at its own price.
pub spec fn is_bill_for(items: [Item], address: [Text], wording: [WireWord]) -> Bool {
  items.size == 1 + address.size + wording.size
    and items[0].charge is :handling
    and items[0].pence == handling_fee
    and (every at, word in address { items[1 + at].is_for_address(word) })
    and (every at, word in wording { items[1 + address.size + at].is_for_message(word) })
}

spec fn Item.is_for_address(self, word: Str) -> Bool {
  @charge is :address_word(named)
    and named == word
    and @words == chargeable_words(word)
    and @pence == @words * address_rate
}

spec fn Item.is_for_message(self, word: WireWord) -> Bool {
  @charge is :message_word(named)
    and named == word
    and @words == chargeable_on_wire(word)
    and @pence == @words * message_rate
}

// Returns a line for the handling fee, and one for each word.
pub fn itemize(address: [Text], wording: [WireWord]) -> List<Item> {
  claim result.sum(item => item.pence) == telegram_price(address, wording)
  claim is_bill_for(result, address, wording)
  claim every item in result { item.pence >= 0 }

  var items: List<Item> = [Item { charge: :handling, words: 0, pence: handling_fee }]
  for word in address {
    words = chargeable_words(word)
    items.push(Item { charge: :address_word(word), words, pence: words * address_rate })
  }

  for word in wording {
    words = chargeable_on_wire(word)
    items.push(Item { charge: :message_word(word), words, pence: word_price(word) })
  }

  items
}
