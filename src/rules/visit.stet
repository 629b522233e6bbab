// The terms that the claims in visit.stet use, by subject. None of this is built into the program.
part of visit

// Offers and strikes

spec fn Offer.as_trim(self) -> Trim { Trim { left_out: @left_out, wording: @wording } }

spec fn Offer.uses_code(self, book: Book, code: Str) -> Bool {
  any word in @wording { word.text == code and book.is_code(word) }
}

// Whether the open offer uses `word` as a code word, or leaves it out.
spec fn Visit.is_on_offer(self, word: Text) -> Bool {
  @offer is some(offer) and (offer.uses_code(@book, word) or offer.left_out.has(word))
}

spec fn Visit.has_cheapest(self, reply: Reply, declined: Set<Text>) -> Bool {
  match reply {
    :offer(offer) => offer.left_out.is_empty()
      and offer.strikes.declined == declined
      and offer.strikes.kept.is_empty()
      and shorten.is_cheapest(@book, declined, @message, offer.wording)
    :no_saving(_) => shorten.is_cheapest(@book, declined, @message, @wording)
    else => false
  }
}

// If nothing has to be left out, the reply is the one that bargaining gives.
spec fn Visit.has_best_trim(self, reply: Reply, strikes: Strikes) -> Bool {
  match reply {
    :offer(offer) if offer.left_out.size > 0 => offer.strikes == strikes
      and trim.is_best_fit(@book, strikes, @message, @address, @purse, offer.as_trim())
    :offer(offer) => offer.price <= @purse and @has_cheapest(reply, strikes.declined)
    :no_saving(quote) => quote.pence <= @purse and @has_cheapest(reply, strikes.declined)
    else => false
  }
}

spec fn Visit.has_trim_that_fits(self, strikes: Strikes) -> Bool {
  any other: Trim {
    trim.is_trim_of(@book, strikes, @message, other)
      and tariff.telegram_price(@address, other.wording) <= @purse
  }
}

// Cuts

spec fn without(words: [Text], cut: [Text]) -> [Text] { words.filter(word => not cut.has(word)) }

spec fn wording_without(book: Book, wording: [WireWord], cut: [Text]) -> [WireWord] {
  wording.filter(word => book.is_code(word) or not cut.has(word.text))
}

spec fn code_in(book: Book, wording: [WireWord]) -> [WireWord] {
  wording.filter(word => book.is_code(word))
}

spec fn Visit.would_leave_nothing(self, cut: [Text]) -> Bool {
  every word in @book.reading(@wording) { cut.has(word) }
}

// Whether a code word on the form stands for `word`.
spec fn Visit.is_in_code(self, word: Text) -> Bool {
  any sent in @wording { @book.is_code(sent) and @book.meaning(sent).has(word) }
}

// Whether a cut of `word` would be accepted, and would lower the price.
spec fn Visit.is_cut_for_less(self, word: Text) -> Bool {
  not @has_reason_to_refuse(:cut([word]))
    and tariff.wording_price(wording_without(@book, @wording, [word]))
      < tariff.wording_price(@wording)
}

// Refusals

spec fn Visit.has_reason_to_refuse(self, request: Request) -> Bool {
  match request {
    :address(_) | :message(_) | :quote | :bargain => false
    :trim =>
      @blank() is none and (@message.size > trim.max_words or not @has_trim_that_fits(Strikes {}))
    :cut(words) => @message.size > 0
      and (@would_leave_nothing(words)
        or any word in words { not @message.has(word) or @is_in_code(word) })
    :approve | :reject => @offer is none
    :decline(words) => {
      offer = @offer else return true
      (not every word in words { @is_on_offer(word) })
        or (offer.left_out.size > 0 and not @has_trim_that_fits(offer.strikes_with(@book, words)))
    }
    :send => @offer is not none or (@quoted is some(pence) and pence > @purse)
  }
}

spec fn Visit.is_true_reason(self, request: Request, refusal: Refusal) -> Bool {
  match refusal {
    :over_budget(price) =>
      request is :send and price == tariff.telegram_price(@address, @wording) and price > @purse
    :offer_is_open => request is :send and @offer is not none
    :no_offer => request is :approve | :reject | :decline(_) and @offer is none
    :not_offered(code) => request is :decline(codes) and codes.has(code) and not @is_on_offer(code)
    :no_trim_fits(price) => price > @purse and match request {
      :trim => trim.is_lowest_price(@book, Strikes {}, @message, @address, price)
      :decline(words) => @offer is some(offer)
        and trim.is_lowest_price(@book, offer.strikes_with(@book, words), @message, @address, price)
      else => false
    }
    :too_long_to_trim => request is :trim and @message.size > trim.max_words
    :not_in_message(word) =>
      request is :cut(words) and words.first_where(named => not @message.has(named)) == word
    :nothing_left => request is :cut(words) and @would_leave_nothing(words)
    :in_approved_code(word, code) => request is :cut(words)
      and words.has(word)
      and any sent in @wording {
        sent.text == code and @book.is_code(sent) and @book.meaning(sent).has(word)
      }
  }
}
