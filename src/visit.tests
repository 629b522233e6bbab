import ./book

// The plain telegram costs 7d.
fn fill_in(edit visit: Visit) -> Reply {
  _ = visit.answer(:address(["MAY"]))
  visit.answer(:message(["SEND", "MONEY"]))
}

test "the last penny can be spent, and no more" {
  allowance = each(0..=8)
  var visit = Visit.new(book.merchants, allowance)
  expect fill_in(edit visit) == :quote(Quote { address_words: 1, message_words: 2, pence: 7 })

  reply = visit.answer(:send)
  if allowance < 7 {
    expect reply == :refused(:over_budget(7)) and visit.purse == allowance
  } else {
    expect reply is :sent(_) and visit.purse == allowance - 7
  }
}

test "nothing is sent until the form is filled in, in either order" {
  var visit = Visit.new(book.merchants, 24)
  expect visit.answer(:send) == :wanted(:address)
  expect visit.answer(:message(["HELLO"])) == :wanted(:address)
  expect visit.answer(:send) == :wanted(:address)
  expect visit.answer(:address(["MAY"])) is :quote(_)
  expect visit.purse == 24
}

test "sending twice doesn't charge twice" {
  var visit = Visit.new(book.merchants, 24)
  _ = fill_in(edit visit)
  expect visit.answer(:send) is :sent(_)
  expect visit.answer(:send) == :wanted(:address)
  expect visit.purse == 17
}
