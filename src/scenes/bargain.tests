// BARGAIN, and answering its offer with YES, NO or a strike.
import server/scenarios
import ../main { with_server }
import ../model
import ./helpers { arrive, ask, expect_offer, expect_quote, write_to_mum }

test "bargaining brings a telegram within the allowance" with scenarios {
  with_server(() => {
    arrive("ann")
    _ = ask("ann", "to Aunt May, Leeds")
    expect ask("ann", "say Have arrived safely. Please send more money at once, love to all")
      .contains("You're 5d short")
    expect ask("ann", "bargain") == """
      Let me see what the merchant's book has for us...
        ACORN      HAVE ARRIVED SAFELY
        BALLAD     PLEASE SEND
        BEACON     MORE MONEY AT ONCE
        FLINT      LOVE TO ALL

        Message:  ACORN BALLAD BEACON FLINT
      That would be 13d in place of 29d, and you have 24d.
      Type YES to approve, or NO to keep your own words.
      To strike out just one code word, name it: NO ACORN
      """
    expect ask("ann", "send").starts_with("First tell me")
    expect ask("ann", "no badger") == "BADGER isn't one of the code words that I suggested."
    expect ask("ann", "no beacon").contains("Message:  ACORN BANJO MONEY DAHLIA FLINT\n")
    expect ask("ann", "yes").ends_with("comes to 15d, and you have 24d.\nType SEND to send it.")
    expect ask("ann", "yes").starts_with("I have no suggestion waiting.")

    telegram = ask("ann", "send")
    expect telegram.contains("Message:  ACORN BANJO MONEY DAHLIA FLINT\n")
    expect telegram.contains(
      "HAVE ARRIVED SAFELY PLEASE SEND MORE MONEY AT ONCE LOVE TO\n            ALL\n"
    )
    expect telegram.contains("You have 9d left.")
  })
}

test "a phrase matches across punctuation, but never in the address" with scenarios {
  with_server(() => {
    arrive("ann")
    for line in ["TO Mum", "TO Come home"] { _ = ask("ann", line) }
    expect_quote(ask("ann", "SAY Come. Home!"), "COME HOME", 8)
    expect_offer(ask("ann", "BARGAIN"), "FIDDLE", 6)
    _ = ask("ann", "YES")
    telegram = ask("ann", "SEND")
    expect model.field(telegram, "To") == "COME HOME"
    expect model.field(telegram, "Message") == "FIDDLE"
    expect model.field(telegram, "Reading") == "COME HOME"
    expect telegram.contains("You have 18d left.")
  })
}

test "a code word that's used twice is listed once, and struck out of both places" with scenarios {
  with_server(() => {
    expect_quote(write_to_mum("ann", "Send money, send money"), "SEND MONEY SEND MONEY", 11)
    offer = ask("ann", "BARGAIN")
    expect offer.count("BADGER     SEND MONEY") == 1
    expect_offer(offer, "BADGER BADGER", 7)
    quote = ask("ann", "NO badger")
    expect quote.starts_with("The book can save you nothing more.")
    expect_quote(quote, "SEND MONEY SEND MONEY", 11)
  })
}

test "a visitor who's unsure keeps the offer and their strikes" with scenarios {
  with_server(() => {
    arrive("ann")
    for line in ["TO Mum", "SAY Have arrived safely, send money at once", "BARGAIN", "NO acorn"] {
      _ = ask("ann", line)
    }

    for line in ["NO ?", "NO ..."] { expect ask("ann", line) == ask("ann", "NO!") }
    expect ask("ann", "NO barley").contains("Message:  HAVE ABACUS BADGER DAHLIA\n")
  })
}

test "a strike in single inverted commas stands through an unsure NO" with scenarios {
  with_server(() => {
    arrive("ann")
    for line in ["TO Mum", "SAY Have arrived safely--send money---at once", "BARGAIN"] {
      _ = ask("ann", line)
    }

    expect_offer(ask("ann", "NO 'acorn'"), "HAVE ABACUS BARLEY", 9)
    for line in ["NO ?", "NO ..."] { expect ask("ann", line).starts_with("I beg your pardon?") }
    reply = ask("ann", "YES")
    expect reply.contains("Message:  HAVE ABACUS BARLEY\n") and reply.contains("comes to 9d,")
  })
}
