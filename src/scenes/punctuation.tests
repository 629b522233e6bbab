// What becomes of dashes, inverted commas, points and other marks that a visitor types.
import server/scenarios
import ../main { with_server }
import ../model
import ./helpers { arrive, ask, expect_offer, expect_quote, write_to_mum }

test "a dash doesn't hide a phrase" with scenarios {
  message =
    each("Have arrived safely--send money--at once", "Have arrived safely--send money---at once")
  with_server(() => {
    expect_quote(write_to_mum("ann", message), "HAVE ARRIVED SAFELY SEND MONEY AT ONCE", 17)
    expect_offer(ask("ann", "BARGAIN"), "ACORN BARLEY", 7)
  })
}

test "a hyphen at the end of a word doesn't hide a phrase" with scenarios {
  with_server(() => {
    expect_quote(
      write_to_mum("ann", "arrived safely- send money -at once"),
      "ARRIVED SAFELY SEND MONEY AT ONCE",
      15,
    )
    expect_offer(ask("ann", "BARGAIN"), "ABACUS BARLEY", 7)
  })
}

test "a closing inverted comma isn't charged as a word" with scenarios {
  with_server(() => {
    arrive("ann")
    _ = ask("ann", "to May")
    expect ask("ann", "say He said 'go away.'").contains("4 in the message")
    expect ask("ann", "say '...'").starts_with("What's the message?")
  })
}

test "single inverted commas don't hide a phrase" with scenarios {
  message = each("'Come home.'", "'come home'")
  with_server(() => {
    expect_quote(write_to_mum("ann", message), "COME HOME", 7)
    expect_offer(ask("ann", "BARGAIN"), "FIDDLE", 5)
    _ = ask("ann", "YES")
    telegram = ask("ann", "SEND")
    expect telegram.contains("Reading:  COME HOME\n") and telegram.contains("You have 19d left.")
  })
}

test "apostrophes and hyphens only stay inside a word" with scenarios {
  with_server(() => {
    expect_quote(
      write_to_mum("ann", "'Tis the boys' dog, don't worry, mother-in-law"),
      "TIS THE BOYS DOG DON'T WORRY MOTHER-IN-LAW",
      19,
    )
    expect_offer(ask("ann", "BARGAIN"), "TIS THE BOYS DOG FERRET MOTHER-IN-LAW", 17)
  })
}

test "an address loses its marks, and single inverted commas don't disguise a code word"
    with scenarios {
  with_server(() => {
    arrive("ann")
    for line in ["TO Mum", "TO 'Rose Cottage'--Leeds"] { _ = ask("ann", line) }
    reply = ask("ann", "SAY 'badger'")
    expect reply.starts_with("  To:       ROSE COTTAGE LEEDS\n  Message:  \"BADGER\"\n")
    expect reply.contains("comes to 9d,")
  })
}

test "curly apostrophes and inverted commas are read as straight ones" with scenarios {
  with_server(() => {
    expect_quote(write_to_mum("ann", "Don’t worry, “all is ‘well’”"), "DON'T WORRY ALL IS WELL", 13)
    offer = ask("ann", "BARGAIN")
    expect_offer(offer, "FERRET FALCON", 7)
    expect ask("ann", "SAY “Café”").starts_with("The wire has no accents or special signs.")
    expect ask("ann", "QUOTE") == offer
    expect_quote(ask("ann", "CUT don’t"), "WORRY ALL IS WELL", 11)
    expect ask("ann", "BOOK don’t") == "THE MERCHANT'S PHRASE BOOK\n  FERRET     DON'T WORRY"
  })
}

test "a number keeps the marks at its ends, but not a dash" with scenarios {
  with_server(() => {
    expect_quote(
      write_to_mum("ann", "Send 10/- it's -5--6' of snow"),
      "SEND 10/- IT'S -5 6' OF SNOW",
      17,
    )
  })
}

test "a number may lose a mark, and an abbreviation may be split" with scenarios {
  with_server(() => {
    expect_quote(write_to_mum("ann", `- 5, --5, dose.5, 10/-- 5' 10"`), "5 5 DOSE 5 10/ 5' 10", 17)
    expect_quote(ask("ann", "SAY U.S.A's mid-a.m. a''b.c"), "U.S A'S MID-A.M A''B.C", 11)
  })
}

test "a point only stays between lone letters, in an address too" with scenarios {
  with_server(() => {
    arrive("ann")
    for line in ["TO Mum", "TO J.R.Hartley, U. S. A."] { _ = ask("ann", line) }
    quote = ask("ann", "SAY I can't.I am out at 9a.m. or 3.30p.m.")
    expect_quote(quote, "I CAN'T I AM OUT AT 9A.M OR 3.30P.M", 27)
    expect model.field(quote, "To") == "J.R HARTLEY U S A"
    expect quote.contains("I count 5 words in the address and 10 in the message.")
  })
}
