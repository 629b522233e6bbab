// All that `Visit.answer` promises, by subject. Each subject begins with its rules, and goes on to
// the terms that they use. `before` is the visit as the request found it, and `after` is as the
// reply left it. None of this is built into the program.
part of visit

// ---- The form

spec fn keeps_form_rules(before: Visit, request: Request, reply: Reply, after: Visit) -> Bool {
  // Sending the form leaves a blank one.
  only_the_visitor_writes = match request {
    :address(words) => after.address == words and after.message == before.message
    :message(words) => after.message == words and after.address == before.address
    :cut(_) => true  // See keeps_cut_rules.
    :send if reply is :sent(_) => after.address.is_empty() and after.message.is_empty()
    else => after.address == before.address and after.message == before.message
  }

  only_asks_for_a_blank = match reply {
    :wanted(:address) => after.address.is_empty()
    :wanted(:message) => after.message.is_empty()
    else => true
  }

  nothing_stands_on_a_blank_form = if reply is :sent(_) | :wanted(_) {
    after.quoted is none
      and after.offer is none
      and (after.address.is_empty() or after.message.is_empty())
  }

  only_the_visitor_writes
    and only_asks_for_a_blank
    and nothing_stands_on_a_blank_form
    and identical(after.book, before.book)
}

// ---- Paying

spec fn keeps_paying_rules(before: Visit, request: Request, reply: Reply, after: Visit) -> Bool {
  // A quote counts the words on the form, and stands until the next reply that isn't a refusal.
  quote_is_right = if reply is :quote(quote) | :no_saving(quote) {
    quote.is_for(after.address, after.wording)
      and after.quoted is some(pence)
      and pence == quote.pence
  }

  // A telegram is sent exactly when the visitor asks for that, and can pay what they were quoted.
  sends_if_they_can_pay = (reply is :sent(_))
    == (request is :send and before.quoted is some(pence) and pence <= before.purse)

  // They pay the quote, which is the sum of the items, and they pay for nothing else.
  pays_just_the_quote = if reply is :sent(receipt) {
    before.quoted is some(pence)
      and receipt.total == pence
      and after.purse == before.purse - pence
      and receipt.items.sum(item => item.pence) == pence
      and tariff.telegram_price(receipt.address, receipt.wording) == pence
  } else {
    after.purse == before.purse
  }

  // The bill lists the words that were sent, and each stands for words that are in their message.
  bill_is_right = if reply is :sent(receipt) {
    tariff.is_bill_for(receipt.items, receipt.address, receipt.wording)
      and every word in before.book.reading(receipt.wording) { before.message.has(word) }
  }

  quote_is_right and sends_if_they_can_pay and pays_just_the_quote and bill_is_right
}

// ---- The telegram

// It goes to their address, and expands to their words, but for those that it lists as left out.
spec fn keeps_telegram_rules(before: Visit, reply: Reply) -> Bool {
  if reply is :sent(receipt) {
    receipt.address == before.address
      and receipt.wording == before.wording
      and receipt.left_out == before.left_out
      and receipt.reading == before.book.reading(receipt.wording)
      and trim.is_split(before.message, receipt.reading, receipt.left_out)
      and (receipt.left_out.size > 0 or receipt.reading == before.message)
  }
}

// ---- Offers and strikes

spec fn keeps_offer_rules(before: Visit, request: Request, reply: Reply, after: Visit) -> Bool {
  is_filled_in = after.address.size > 0 and after.message.size > 0

  // BARGAIN and TRIM start with no strikes.
  first_offer_is_best = match request {
    :bargain if is_filled_in => after.has_cheapest(reply, Set())
    :trim if is_filled_in => reply is :refused(_) or after.has_best_trim(reply, Strikes {})
    else => true
  }

  // Strikes add up, and one from an offer that leaves nothing out never trims.
  next_offer_is_best = if request is :decline(words)
      and before.offer is some(offer)
      and reply is not :refused(_) {
    strikes = offer.strikes_with(after.book, words)
    if offer.trim.left_out.is_empty() {
      strikes.declined == offer.strikes.declined.union(Set.of(words))
        and after.has_cheapest(reply, strikes.declined)
    } else {
      after.has_best_trim(reply, strikes)
    }
  }

  // The clerk only says that the book can't help after looking in it.
  has_looked = if reply is :no_saving(_) { request is :bargain | :trim | :decline(_) }

  // The offer that they see is the one that's open, and taking it costs less than ignoring it.
  offer_is_open_and_saves = if reply is :offer(offer) {
    after.offer == offer and offer.price < tariff.telegram_price(after.address, after.wording)
  }

  // An open offer outlasts QUOTE and a new address, so YES approves the wording that they saw.
  offer_lasts = if request is :address(_) | :quote {
    if before.offer is some(open) and after.address.size > 0 {
      reply is :offer(offer) and offer.trim == open.trim and offer.strikes == open.strikes
    } else {
      reply is not :offer(_)
    }
  }

  // A new message or a NO ends the offer. For a cut, see keeps_cut_rules.
  offer_ends = if request is :message(_) | :reject { after.offer is none }

  first_offer_is_best
    and next_offer_is_best
    and has_looked
    and offer_is_open_and_saves
    and offer_lasts
    and offer_ends
}

// Whether `offered` is a trim that the strikes allow, with the cheapest wording of the words that
// stay. A message that's too long to trim can only be offered whole.
spec fn is_cheapest_trim(book: Book, strikes: Strikes, message: [Text], offered: Trim) -> Bool {
  trim.is_trim_of(book, strikes, message, offered)
    and shorten.is_cheapest(book, strikes.declined, book.reading(offered.wording), offered.wording)
    and (offered.left_out.is_empty() or message.size <= trim.max_words)
}

// Whether `offered` costs less than `plain`, by leaving words out or by code words that each save.
spec fn saves_money(book: Book, offered: Trim, plain: [WireWord]) -> Bool {
  tariff.wording_price(offered.wording) < tariff.wording_price(plain)
    and (offered.left_out.size > 0 or offered.wording.any(word => book.is_code(word)))
    and every word in offered.wording { shorten.is_plain_or_saves(book, word) }
}

spec fn Offer.has_right_prices(self, address: [Text], plain: [WireWord]) -> Bool {
  @price == tariff.telegram_price(address, @trim.wording)
    and @plain_price == tariff.telegram_price(address, plain)
}

// However long a visitor bargains, there's no more to remember than code words and small words.
spec fn Offer.remembers_little(self, book: Book) -> Bool {
  are_known(book, @strikes) and @strikes.declined.size <= book.phrases.size
}

spec fn are_known(book: Book, strikes: Strikes) -> Bool {
  (every code in strikes.declined { book.phrases.has(code) })
    and every word in strikes.kept { trim.is_small(word) }
}

spec fn Offer.uses_code(self, book: Book, code: Str) -> Bool {
  any word in @trim.wording { word.text == code and book.is_code(word) }
}

// Whether the open offer uses `word` as a code word, or leaves it out.
spec fn Visit.is_on_offer(self, word: Text) -> Bool {
  @offer is some(offer) and (offer.uses_code(@book, word) or offer.trim.left_out.has(word))
}

// If there's no offer to make, the visitor's own words are the cheapest.
spec fn Visit.has_cheapest(self, reply: Reply, declined: Set<Text>) -> Bool {
  match reply {
    :offer(offer) => offer.trim.left_out.is_empty()
      and offer.strikes.declined == declined
      and offer.strikes.kept.is_empty()
      and shorten.is_cheapest(@book, declined, @message, offer.trim.wording)
    :no_saving(_) => shorten.is_cheapest(@book, declined, @message, @wording)
    else => false
  }
}

// If nothing has to be left out, the reply is the one that bargaining gives.
spec fn Visit.has_best_trim(self, reply: Reply, strikes: Strikes) -> Bool {
  match reply {
    :offer(offer) if offer.trim.left_out.size > 0 => offer.strikes == strikes
      and trim.is_best_fit(@book, strikes, @message, @address, @purse, offer.trim)
    :offer(offer) => offer.price <= @purse and @has_cheapest(reply, strikes.declined)
    :no_saving(quote) => quote.pence <= @purse and @has_cheapest(reply, strikes.declined)
    else => false
  }
}

spec fn Visit.has_trim_that_fits(self, strikes: Strikes) -> Bool {
  any other: Trim {
    trim.is_trim_of(@book, strikes, @message, other)
      and tariff.telegram_price(@address, other.wording) <= @purse
  }
}

// ---- Approval

spec fn keeps_approval_rules(before: Visit, request: Request, reply: Reply, after: Visit) -> Bool {
  is_unchanged = after.wording == before.wording and after.left_out == before.left_out
  is_plain = is_as_written(after.book, after.wording, after.left_out)

  // Code words only get onto the form, and words are only left out, when the visitor approves the
  // offer that does so. For a cut, see keeps_cut_rules.
  needs_approval = if request is :approve and before.offer is some(offer) {
    after.wording == offer.trim.wording
      and after.left_out == offer.trim.left_out
      and reply is :quote(quote)
      and quote.pence == offer.price
  } else {
    request is :cut(_) or is_unchanged or is_plain
  }

  // What they approved stays until they write a new message, bargain or trim again, or send it.
  approval_lasts = match request {
    :address(_) | :quote | :reject => is_unchanged
    :send => reply is :sent(_) or is_unchanged
    :message(_) | :cut(_) | :bargain | :trim | :approve | :decline(_) => true
  }

  // Writing a message, bargaining or trimming leaves just their own words on the form, and all of
  // them.
  approval_ends = if request is :message(_) or reply is :offer(_) | :no_saving(_) { is_plain }

  needs_approval and approval_lasts and approval_ends
}

// Whether a form has no code word, and leaves nothing out.
spec fn is_as_written(book: Book, wording: [WireWord], left_out: [Text]) -> Bool {
  left_out.is_empty() and every word in wording { not book.is_code(word) }
}

// ---- Cuts

// A cut that's refused changes nothing, as keeps_refusal_rules says.
spec fn keeps_cut_rules(before: Visit, request: Request, reply: Reply, after: Visit) -> Bool {
  :cut(words) = request else return true
  if reply is :refused(_) { return true }

  takes_just_those_words = after.message == without(before.message, words)
    and after.wording == wording_without(after.book, before.wording, words)
    and after.left_out == without(before.left_out, words)
    and after.address == before.address

  words_are_gone = every word in words {
    not after.message.has(word) and not after.left_out.has(word)
  }

  code_stays = code_in(after.book, after.wording) == code_in(after.book, before.wording)
  is_no_dearer = tariff.wording_price(after.wording) <= tariff.wording_price(before.wording)

  // It ends the offer, and gets a new quote unless something is missing from the form.
  offer_ends = after.offer is none and reply is :quote(_) | :wanted(_)

  takes_just_those_words and words_are_gone and code_stays and is_no_dearer and offer_ends
}

spec fn without(words: [Text], cut: [Text]) -> [Text] { words.filter(word => not cut.has(word)) }

spec fn wording_without(book: Book, wording: [WireWord], cut: [Text]) -> [WireWord] {
  wording.filter(word => book.is_code(word) or not cut.has(word.text))
}

spec fn code_in(book: Book, wording: [WireWord]) -> [WireWord] {
  wording.filter(word => book.is_code(word))
}

spec fn Visit.would_leave_nothing(self, cut: [Text]) -> Bool {
  every word in @book.reading(@wording) { cut.has(word) }
}

// Whether a code word on the form stands for `word`.
spec fn Visit.is_in_code(self, word: Text) -> Bool {
  any sent in @wording { @book.is_code(sent) and @book.meaning(sent).has(word) }
}

// Whether a cut of `word` would be accepted, and would lower the price.
spec fn Visit.is_cut_for_less(self, word: Text) -> Bool {
  not @has_reason_to_refuse(:cut([word]))
    and tariff.wording_price(wording_without(@book, @wording, [word]))
      < tariff.wording_price(@wording)
}

// ---- Refusals

// A request is refused exactly when there's a reason. The refusal gives a true one, and changes
// nothing.
spec fn keeps_refusal_rules(before: Visit, request: Request, reply: Reply, after: Visit) -> Bool {
  (reply is :refused(_)) == before.has_reason_to_refuse(request)
    and if reply is :refused(refusal) {
      after.is_true_reason(request, refusal) and identical(after, before)
    }
}

spec fn Visit.has_reason_to_refuse(self, request: Request) -> Bool {
  match request {
    :address(_) | :message(_) | :quote | :bargain => false
    :trim =>
      @blank() is none and (@message.size > trim.max_words or not @has_trim_that_fits(Strikes {}))
    :cut(words) => @message.size > 0
      and (@would_leave_nothing(words)
        or any word in words { not @message.has(word) or @is_in_code(word) })
    :approve | :reject => @offer is none
    :decline(words) => {
      offer = @offer else return true
      (not every word in words { @is_on_offer(word) })
        or (offer.trim.left_out.size > 0
          and not @has_trim_that_fits(offer.strikes_with(@book, words)))
    }
    :send => @offer is not none or (@quoted is some(pence) and pence > @purse)
  }
}

spec fn Visit.is_true_reason(self, request: Request, refusal: Refusal) -> Bool {
  match refusal {
    :over_budget(price) =>
      request is :send and price == tariff.telegram_price(@address, @wording) and price > @purse
    :offer_is_open => request is :send and @offer is not none
    :no_offer => request is :approve | :reject | :decline(_) and @offer is none
    :not_offered(word) => request is :decline(words) and words.has(word) and not @is_on_offer(word)
    :no_trim_fits(price) => price > @purse and match request {
      :trim => trim.is_lowest_price(@book, Strikes {}, @message, @address, price)
      :decline(words) => @offer is some(offer)
        and trim.is_lowest_price(@book, offer.strikes_with(@book, words), @message, @address, price)
      else => false
    }
    :too_long_to_trim => request is :trim and @message.size > trim.max_words
    :not_in_message(word) =>
      request is :cut(words) and words.first_where(named => not @message.has(named)) == word
    :nothing_left => request is :cut(words) and @would_leave_nothing(words)
    :in_approved_code(word, code) => request is :cut(words)
      and words.has(word)
      and any sent in @wording {
        sent.text == code and @book.is_code(sent) and @book.meaning(sent).has(word)
      }
  }
}
