import ./book
import ./wire
import ./words

// The plain telegram costs 7d.
fn fill_in(edit visit: Visit) -> Reply {
  _ = visit.answer(:address(["MAY"]))
  visit.answer(:message(["SEND", "MONEY"]))
}

test "the last penny can be spent, and no more" {
  allowance = each(0..=8)
  var visit = Visit.new(book.merchants, allowance)
  expect fill_in(edit visit) == :quote(Quote { address_words: 1, message_words: 2, pence: 7 })

  reply = visit.answer(:send)
  if allowance < 7 {
    expect reply == :refused(:over_budget(7)) and visit.purse == allowance
  } else {
    expect reply is :sent(_) and visit.purse == allowance - 7
  }
}

test "nothing is sent until the form is filled in, in either order" {
  var visit = Visit.new(book.merchants, 24)
  expect visit.answer(:send) == :wanted(:address)
  expect visit.answer(:message(["HELLO"])) == :wanted(:address)
  expect visit.answer(:send) == :wanted(:address)
  expect visit.answer(:address(["MAY"])) is :quote(_)
  expect visit.purse == 24
}

test "sending twice doesn't charge twice" {
  var visit = Visit.new(book.merchants, 24)
  _ = fill_in(edit visit)
  expect visit.answer(:send) is :sent(_)
  expect visit.answer(:send) == :wanted(:address)
  expect visit.purse == 17
}

fn with_offer() -> Visit {
  var visit = Visit.new(book.merchants, 24)
  _ = fill_in(edit visit)
  expect visit.answer(:bargain) is :offer(Offer { price: 5, plain_price: 7, .. })
  visit
}

fn sent_text(edit visit: Visit) -> Text {
  :sent(receipt) = visit.answer(:send) else panic("nothing was sent")
  wire.print(receipt.wording)
}

test "turning down the offer, or its only code word, leaves the visitor's own words" {
  var visit = with_offer()
  _ = visit.answer(each(Request.reject, Request.decline(["BADGER"])))
  expect sent_text(edit visit) == "SEND MONEY" and visit.purse == 17
}

test "a new address keeps the offer open, at a new price" {
  var visit = with_offer()
  expect visit.answer(:address(["MAY", "LEEDS"])) is :offer(Offer { price: 6, plain_price: 8, .. })
  _ = visit.answer(:approve)
  expect sent_text(edit visit) == "BADGER" and visit.purse == 18
}

test "a new address keeps the approved code words, and their price" {
  var visit = with_offer()
  _ = visit.answer(:approve)
  expect visit.answer(:address(["MAY", "LEEDS"]))
    == :quote(Quote { address_words: 2, message_words: 1, pence: 6 })
  expect sent_text(edit visit) == "BADGER" and visit.purse == 18
}

test "a new message ends the offer, and needs its own approval" {
  var visit = with_offer()
  if each(true, false) { _ = visit.answer(:approve) }
  _ = visit.answer(:message(["SEND", "MONEY", "NOW"]))
  expect visit.answer(:approve) == :refused(:no_offer)
  expect sent_text(edit visit) == "SEND MONEY NOW"
}

test "declined code words stay out until bargaining starts again" {
  var visit = with_offer()
  _ = visit.answer(:message(["SEND", "MONEY", "AT", "ONCE"]))
  _ = visit.answer(:bargain)
  _ = visit.answer(:decline(["BARLEY"]))
  expect visit.answer(:decline(["DAHLIA"])) is :offer(offer)
    and wire.print(offer.trim.wording) == "BADGER AT ONCE"
  expect visit.answer(:bargain) is :offer(again) and wire.print(again.trim.wording) == "BARLEY"
}

// The offer is BALLAD BEACON FLINT "BADGER" NOW.
fn with_long_offer() -> Visit {
  var visit = with_offer()
  _ = visit.answer(:message(words.parse("Please send more money at once, love to all. Badger now")))
  _ = visit.answer(:bargain)
  visit
}

test "several code words can be struck out at once" {
  var visit = with_long_offer()
  expect visit.answer(:decline(["FLINT", "BEACON"])) is :offer(offer)
    and wire.print(offer.trim.wording) == `BANJO MONEY DAHLIA LOVE TO ALL "BADGER" NOW`
}

test "a code word that's named many times in a strike is remembered once" {
  var visit = with_long_offer()
  expect visit.answer(:decline(List.filled(300, "FLINT"))) is :offer(offer)
    and offer.strikes.declined.size == 1
}

test "a strike is refused whole if any word in it isn't code in the offer" {
  var visit = with_long_offer()
  before = copy visit.offer
  wrong = each("BANJO", "BADGER", "NOW")
  expect visit.answer(:decline(["FLINT", wrong])) == :refused(:not_offered(wrong))
  expect visit.offer == before
}

test "an approval can be taken back" {
  var visit = with_offer()
  for request in [Request.approve, Request.bargain, Request.reject] { _ = visit.answer(request) }
  expect sent_text(edit visit) == "SEND MONEY"
}
