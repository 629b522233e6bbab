// TRIM, and strikes from a trim.
import server/scenarios
import ../main { with_allowance, with_server }
import ../model
import ./helpers {
  arrive, ask, dear_dad, expect_advice_to_reword, expect_no_trim, expect_offer, expect_quote,
  good_luck, school_trip, write_to_aunt, write_to_mum,
}

test "a trim brings a telegram within the allowance when the book can't" with scenarios {
  with_server(() => {
    expect write_to_aunt("ann", dear_dad).contains("comes to 31d,")
    _ = ask("ann", "BARGAIN")
    expect ask("ann", "YES").ends_with(
      "comes to 29d, and you have 24d.\n"
        + "You're 5d short. Type TRIM and I'll see which small words we can spare."
    )
    expect ask("ann", "TRIM") == """
      Let me see which small words we can spare...
        Left out: THE IS AND
        JASMINE    I HAVE

        Message:  DEAR DAD MUSEUM GREAT JASMINE SENT A REAL TELEGRAM
        Reading:  DEAR DAD MUSEUM GREAT I HAVE SENT A REAL TELEGRAM
      That would be 23d in place of 31d, and you have 24d.
      Type YES to approve, or NO to keep your own words.
      To keep a small word, or strike out a code word, name it: NO THE
      """
    expect ask("ann", "SEND").starts_with("First tell me")
    expect ask("ann", "YES") == """
        To:       AUNT MAY LEEDS
        Message:  DEAR DAD MUSEUM GREAT JASMINE SENT A REAL TELEGRAM
        Left out: THE IS AND
      I count 3 words in the address and 9 in the message.
      With handling, that comes to 23d, and you have 24d.
      Type SEND to send it.
      """

    telegram = ask("ann", "SEND")
    expect telegram.contains(
      "  Reading:  DEAR DAD MUSEUM GREAT I HAVE SENT A REAL TELEGRAM\n  Left out: THE IS AND\n--"
    )
    expect telegram.count("\n  Message   ") == 9 and telegram.contains("You have 1d left.")
  })
}

test "TRIM only bargains if that's enough, and goes by what's left in the purse" with scenarios {
  with_server(() => {
    _ = write_to_aunt("ann", "Have arrived safely. Please send more money at once, love to all")
    offer = ask("ann", "TRIM")
    expect_offer(offer, "ACORN BALLAD BEACON FLINT", 13)
    expect offer == ask("ann", "BARGAIN") and not offer.contains("Left out")
    _ = ask("ann", "YES")
    telegram = ask("ann", "SEND")
    expect telegram.contains("You have 11d left.") and not telegram.contains("Left out")
    for line in ["TO Mum", "SAY The ship has sailed, I am so very sorry"] { _ = ask("ann", line) }
    expect_offer(ask("ann", "TRIM"), "CANDLE JACKDAW VERY SORRY", 11, left_out: "SO")
  })
}

test "a phrase matches across a word that's left out" with scenarios {
  with_allowance(7, () => {
    expect_quote(write_to_mum("ann", "Send the money at once"), "SEND THE MONEY AT ONCE", 13)
    expect_offer(ask("ann", "TRIM"), "BARLEY", 5, left_out: "THE")
  })
}

test "a trim needs no code word, and BARGAIN puts its words back" with scenarios {
  with_server(() => {
    _ = write_to_aunt("ann", school_trip)
    offer = ask("ann", "TRIM")
    expect_offer(offer, "ON SCHOOL TRIP AND THE OLD MACHINES ARE AMAZING", 23, left_out: "WE'RE A")
    expect offer.contains("WE'RE A\n\n  Message:")
    expect ask("ann", "YES").ends_with("\nType SEND to send it.")
    quote = ask("ann", "BARGAIN")
    expect quote.contains("  WE'RE ON A SCHOOL TRIP AND THE OLD MACHINES ARE AMAZING\nI count")
    expect quote.contains("comes to 27d,")
  })
}

test "a trim leaves one word, even if all of them are small" with scenarios {
  allowance = each(4, 5)
  with_allowance(allowance, () => {
    expect_quote(write_to_mum("ann", "It is so"), "IT IS SO", 9)
    reply = ask("ann", "TRIM")
    if allowance == 5 {
      expect_offer(reply, "SO", 5, left_out: "IT IS")
    } else {
      expect_no_trim(reply, 5)
    }
  })
}

test "a message of 100 words can be trimmed, and one of 101 can't" with scenarios {
  with_server(() => {
    _ = write_to_aunt("ann", "the ".repeat(100))
    offer = ask("ann", "TRIM")
    expect_offer(offer, "THE ".repeat(9).trim(), 23, left_out: "THE ".repeat(91).trim())
    expect ask("ann", "TRIM it").starts_with("I beg your pardon?")
    quote = ask("ann", "SAY {"the ".repeat(101)}")
    expect ask("ann", "TRIM") == "I can't trim a message of more than 100 words."
    expect ask("ann", "QUOTE") == quote
    expect_advice_to_reword(ask("ann", "BARGAIN"))
  })
}

test "TRIM asks for what's missing from the form" with scenarios {
  with_server(() => {
    for visitor in ["ann", "bo"] { arrive(visitor) }
    _ = ask("ann", "SAY {"the ".repeat(101)}")
    expect ask("ann", "TRIM").starts_with("Who is it for?")
    _ = ask("bo", "TO Mum")
    expect ask("bo", "TRIM").starts_with("What's the message?")
  })
}

test "a new address keeps the same trim, and NO keeps the whole message" with scenarios {
  with_server(() => {
    _ = write_to_aunt("ann", "The hotel is full so send the money at once for a new room")
    offer = ask("ann", "TRIM")
    expect_offer(offer, "HOTEL IS FULL SO BARLEY FOR A NEW ROOM", 23, left_out: "THE THE")
    expect offer.contains("in place of 33d") and ask("ann", "QUOTE") == offer
    expect_offer(
      ask("ann", "TO Mum"),
      "HOTEL IS FULL SO BARLEY FOR A NEW ROOM",
      21,
      left_out: "THE THE",
    )
    quote = ask("ann", "NO")
    expect quote.contains("  THE HOTEL IS FULL SO SEND THE MONEY AT ONCE FOR A NEW ROOM\nI count")
    expect quote.contains("comes to 31d,")
  })
}

test "a TRIM that's refused leaves the offer open" with scenarios {
  with_server(() => {
    _ = write_to_aunt("ann", good_luck)
    expect ask("ann", "BARGAIN").contains("That would be 27d ")
    expect_no_trim(ask("ann", "TRIM"), 25)
    quote = ask("ann", "YES")
    expect quote.contains("comes to 27d,") and quote.ends_with("SAY it in fewer words.")
  })
}

test "strikes from a trim add up, until no trim fits" with scenarios {
  with_server(() => {
    _ = write_to_aunt("ann", dear_dad)
    _ = ask("ann", "TRIM")
    reply = ask("ann", "NO is")
    expect_offer(
      reply,
      "DEAR DAD MUSEUM IS GREAT JASMINE SENT REAL TELEGRAM",
      23,
      left_out: "THE AND A",
    )
    offer = ask("ann", "NO jasmine the")
    expect_offer(
      offer,
      "DEAR DAD THE MUSEUM IS GREAT SENT REAL TELEGRAM",
      23,
      left_out: "AND I HAVE A",
    )
    expect_no_trim(ask("ann", "NO and"), 25)
    expect ask("ann", "NO dad") == "DAD isn't one of the code words that I suggested."
    expect ask("ann", "NO is") == "IS isn't one of the code words that I suggested."
    expect ask("ann", "QUOTE") == offer
    quote = ask("ann", "YES")
    expect quote.contains("Left out: AND I HAVE A\n") and quote.contains("comes to 23d,")
  })
}

test "a word that's named stays everywhere, and a strike that's refused is forgotten"
    with scenarios {
  with_allowance(11, () => {
    expect_quote(write_to_mum("ann", "The cat and the dog so"), "THE CAT AND THE DOG SO", 15)
    expect_offer(ask("ann", "TRIM"), "CAT THE DOG SO", 11, left_out: "THE AND")
    expect_no_trim(ask("ann", "NO the and"), 13)
    expect_offer(ask("ann", "NO the"), "THE CAT THE DOG", 11, left_out: "AND SO")
    expect_offer(ask("ann", "TRIM"), "CAT THE DOG SO", 11, left_out: "THE AND")
  })
}

test "TRIM knows a small word only by its spelling, and a strike keeps it" with scenarios {
  with_allowance(15, () => {
    expect_quote(
      write_to_mum("ann", "Meet Jo at 9 am platform A"),
      "MEET JO AT 9 AM PLATFORM A",
      17,
    )
    expect_offer(ask("ann", "TRIM"), "MEET JO AT 9 PLATFORM A", 15, left_out: "AM")
    expect_offer(ask("ann", "NO am"), "MEET JO AT 9 AM PLATFORM", 15, left_out: "A")
    expect_no_trim(ask("ann", "NO a"), 17)
  })
}

test "a strike stops trimming if a shorter address lets the whole message fit" with scenarios {
  with_allowance(9, () => {
    _ = write_to_aunt("ann", "The cat, send money")
    expect_offer(ask("ann", "TRIM"), "CAT BADGER", 9, left_out: "THE")
    expect_offer(ask("ann", "TO Mum"), "CAT BADGER", 7, left_out: "THE")
    expect_offer(ask("ann", "NO the"), "THE CAT BADGER", 9)

    // That offer leaves nothing out, so striking from it doesn't trim, though a trim would fit.
    quote = ask("ann", "NO badger")
    expect quote.starts_with("The book can save you nothing more.")
    expect quote.contains("Message:  THE CAT SEND MONEY\nI count")
  })
}

test "an abbreviation is charged as one word, and a trim leaves it whole" with scenarios {
  with_allowance(21, () => {
    quote = write_to_aunt("ann", "Arriving 9 a.m. Sunday with Jo from the U.S.A.")
    expect_quote(quote, "ARRIVING 9 A.M SUNDAY WITH JO FROM THE U.S.A", 23)
    trimmed = "ARRIVING 9 A.M SUNDAY WITH JO FROM U.S.A"
    expect_offer(ask("ann", "TRIM"), trimmed, 21, left_out: "THE")
    _ = ask("ann", "YES")
    expect model.field(ask("ann", "SEND"), "Reading") == trimmed
  })
}
