// One visitor's dealings at the counter: their purse, the form that they're filling in, and the
// rules for sending it. `Visit.answer` is the only way to change any of those.
import ./book { Book }
import ./tariff { Item, Quote }
import ./wire { WireWord }

pub type Visit {
  pub readonly book: read Book,
  pub readonly purse: Size,  // the pence that are left of the allowance
  pub readonly address: List<Text> = [],
  pub readonly message: List<Text> = [],  // the visitor's own words
  pub readonly wording: List<WireWord> = [],  // what would go down the wire
  pub readonly quoted: Int? = none,  // the price that the visitor was given, while it stands
}
  claim @book.reading(@wording) == @message
  claim if @quoted is some(pence) { pence == tariff.telegram_price(@address, @wording) }
  claim if @quoted is not none { @address.size > 0 and @message.size > 0 }

pub fn Visit.new(book: Book, allowance: Size) -> Visit {
  claim result.purse == allowance and result.quoted is none

  Visit { book, purse: allowance }
}

pub type Request = address(List<Text>) | message(List<Text>) | quote | send

pub type Reply = quote(Quote) | sent(Receipt) | wanted(Blank) | refused(Refusal)

// The part of the form that has to be filled in next.
pub type Blank = address | message

pub type Refusal = over_budget(price: Int)

pub data Receipt {
  address: List<Text>,
  wording: List<WireWord>,
  reading: List<Text>,
  items: List<Item>,
  total: Int,
}

pub fn Visit.answer(edit self, request: Request) -> Reply {
  // A quote stands from the reply that gives it until the next reply that isn't a refusal.
  claim match result {
    :quote(quote) => @quoted is some(pence) and pence == quote.pence
    :refused(_) => identical(self, old self)
    :sent(_) | :wanted(_) => @quoted is none
  }

  // A telegram is sent exactly when the visitor asks for that, and can pay what they were quoted.
  claim (result is :sent(_))
    == (request is :send and old @quoted is some(pence) and pence <= old @purse)

  // They pay the quote, which is the sum of the items, and they pay for nothing else.
  claim if result is :sent(receipt) {
    old @quoted is some(pence)
      and receipt.total == pence
      and @purse == old @purse - pence
      and receipt.items.sum(item => item.pence) == pence
      and tariff.telegram_price(receipt.address, receipt.wording) == pence
  } else {
    @purse == old @purse
  }

  claim 0 <= @purse <= old @purse

  // The telegram goes to their address, and expands to their words.
  claim if result is :sent(receipt) {
    receipt.address == old @address
      and receipt.wording == old @wording
      and @book.reading(receipt.wording) == old @message
      and receipt.reading == old @message
  }

  // Only the visitor writes on the form, and sending it leaves a blank one.
  claim @address
    == if request is :address(words) {
      words
    } else if result is :sent(_) {
      []
    } else {
      old @address
    }

  claim @message
    == if request is :message(words) {
      words
    } else if result is :sent(_) {
      []
    } else {
      old @message
    }

  claim identical(@book, old @book)

  match request {
    :address(words) => {
      @quoted = none
      @address = words
      @give_quote()
    }
    :message(words) => {
      @quoted = none
      @message = words
      @wording = @book.plain_wording(words)
      @give_quote()
    }
    :quote => @give_quote()
    :send => @send()
  }
}

fn Visit.blank(self) -> Blank? {
  if @address.is_empty() { :address } else if @message.is_empty() { :message } else { none }
}

fn Visit.give_quote(edit self) -> Reply {
  if @blank() is some(blank) { return :wanted(blank) }
  quote = tariff.quote(@address, @wording)
  @quoted = quote.pence
  :quote(quote)
}

fn Visit.send(edit self) -> Reply {
  price = @quoted else return @give_quote()
  if price > @purse { return :refused(:over_budget(price)) }

  receipt = Receipt {
    address: @address,
    wording: @wording,
    reading: @book.expand(@wording),
    items: tariff.itemize(@address, @wording),
    total: price,
  }

  @purse -= price
  @address = []
  @message = []
  @wording = []
  @quoted = none
  :sent(receipt)
}
