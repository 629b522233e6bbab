// CUT, and why it may be refused.
import server/scenarios
import ../main { with_allowance, with_server }
import ../model
import ./helpers {
  arrive, ask, dear_dad, expect_not_written, expect_offer, expect_quote, good_luck, write_to_aunt,
  write_to_mum,
}

test "CUT takes whole words out of the message, wherever they stand" with scenarios {
  with_server(() => {
    message = "Sorry I forgot to call you last night but I will ring on Sunday after lunch"
    expect write_to_aunt("ann", message).contains("comes to 37d,")
    expect_quote(
      ask("ann", "cut i"),
      "SORRY FORGOT TO CALL YOU LAST NIGHT BUT WILL RING ON SUNDAY AFTER LUNCH",
      33,
    )
    quote = ask("ann", "CUT lunch after")
    expect_quote(quote, "SORRY FORGOT TO CALL YOU LAST NIGHT BUT WILL RING ON SUNDAY", 29)
    expect_not_written(ask("ann", "CUT night lunch sun"), "LUNCH")
    expect_not_written(ask("ann", "CUT sun"), "SUN")
    expect_not_written(ask("ann", "CUT leeds"), "LEEDS")
    expect ask("ann", "QUOTE") == quote
  })
}

test "a word that's cut stays in the address, and may be named twice" with scenarios {
  with_server(() => {
    _ = write_to_aunt("ann", "May I come in May")
    quote = ask("ann", "CUT may 'May'")
    expect_quote(quote, "I COME IN", 11)
    expect model.field(quote, "To") == "AUNT MAY LEEDS"
  })
}

test "CUT takes a word's inverted commas too, and has to leave a word" with scenarios {
  with_server(() => {
    expect write_to_aunt("ann", "Feed the badger").contains("comes to 13d,")
    expect_quote(ask("ann", "CUT badger"), "FEED THE", 9)
    expect ask("ann", "CUT feed the") == "That would leave no word to send."
    for line in ["CUT", "CUT ..."] { expect ask("ann", line).starts_with("I beg your pardon?") }
  })
}

test "CUT tells an abbreviation from its letters" with scenarios {
  with_server(() => {
    expect_quote(write_to_mum("ann", "Buy a cat at 9 a.m."), "BUY A CAT AT 9 A.M", 15)
    expect_not_written(ask("ann", "CUT m"), "M")
    expect_quote(ask("ann", "CUT a.m."), "BUY A CAT AT 9", 13)
    _ = ask("ann", "SAY Buy a cat at 9 a.m.")
    expect_quote(ask("ann", "CUT a"), "BUY CAT AT 9 A.M", 13)
  })
}

test "CUT asks for what's missing from the form" with scenarios {
  with_server(() => {
    for visitor in ["ann", "bo"] { arrive(visitor) }
    expect ask("ann", "CUT hello").starts_with("Who is it for?")
    _ = ask("ann", "SAY Hello there Mum")
    expect ask("ann", "CUT there").starts_with("Who is it for?")
    expect_not_written(ask("ann", "CUT there"), "THERE")
    expect_quote(ask("ann", "TO Mum"), "HELLO MUM", 7)
    _ = ask("bo", "TO Mum")
    expect ask("bo", "CUT mum").starts_with("What's the message?")
  })
}

test "a cut ends an open offer, unless it's refused, and adds no code word" with scenarios {
  with_server(() => {
    _ = write_to_aunt("ann", "Send the money at once")
    offer = ask("ann", "BARGAIN")
    expect_offer(offer, "SEND THE MONEY DAHLIA", 13)
    expect_not_written(ask("ann", "CUT dahlia"), "DAHLIA")
    expect ask("ann", "QUOTE") == offer
    expect_quote(ask("ann", "CUT the"), "SEND MONEY AT ONCE", 13)
    expect ask("ann", "YES").starts_with("I have no suggestion waiting.")
    expect_offer(ask("ann", "BARGAIN"), "BARLEY", 7)
  })
}

test "a cut keeps the approved code words, and isn't read or billed" with scenarios {
  with_server(() => {
    _ = write_to_aunt("ann", good_luck)
    _ = ask("ann", "BARGAIN")
    quote = ask("ann", "YES")
    expect quote.contains("comes to 27d,") and quote.contains("CUT a word out")
    expect ask("ann", "CUT tomorrow, all") == """
        To:       AUNT MAY LEEDS
        Message:  GOOD LUCK WITH YOUR EXAM JETTY THINKING OF YOU
      I count 3 words in the address and 9 in the message.
      With handling, that comes to 23d, and you have 24d.
      Type SEND to send it.
      """

    telegram = ask("ann", "SEND")
    expect model.field(telegram, "Reading") == "GOOD LUCK WITH YOUR EXAM WE ARE THINKING OF YOU"
    expect not ["Left out", "TOMORROW", " ALL "].any(text => telegram.contains(text))
    expect telegram.contains("You have 1d left.")
  })
}

test "CUT tells a visitor's own word from the same word as code" with scenarios {
  with_server(() => {
    _ = write_to_aunt("ann", "Badger, send money")
    _ = ask("ann", "BARGAIN")
    expect_quote(ask("ann", "YES"), `"BADGER" BADGER`, 11)
    expect_quote(ask("ann", "CUT badger"), "BADGER", 7)
    expect_not_written(ask("ann", "CUT badger"), "BADGER")
    expect ask("ann", "CUT send money") == "That would leave no word to send."
  })
}

test "a word in an approved code word can't be cut until bargaining starts again" with scenarios {
  with_server(() => {
    _ = write_to_aunt("ann", good_luck)
    _ = ask("ann", "BARGAIN")
    quote = ask("ann", "YES")
    for line in ["CUT we", "CUT we are", "CUT all we"] {
      expect ask("ann", line) == """
        WE is part of JETTY, a code word that you approved.
        Type BARGAIN to start again, and CUT it before you say YES.
        """
    }

    expect_not_written(ask("ann", "CUT we jetty"), "JETTY")
    expect ask("ann", "QUOTE") == quote
    _ = ask("ann", "BARGAIN")
    expect_quote(
      ask("ann", "CUT we are all"),
      "GOOD LUCK WITH YOUR EXAM TOMORROW THINKING OF YOU",
      23,
    )
  })
}

test "a cut keeps an approved trim, and BARGAIN doesn't bring its words back" with scenarios {
  with_server(() => {
    _ = write_to_aunt("ann", dear_dad)
    _ = ask("ann", "TRIM")
    expect ask("ann", "YES").contains("comes to 23d,")
    wording = "DEAR DAD MUSEUM GREAT JASMINE SENT A TELEGRAM"
    expect_quote(ask("ann", "CUT real"), wording, 21, left_out: "THE IS AND")
    expect_quote(ask("ann", "CUT and"), wording, 21, left_out: "THE IS")
    offer = ask("ann", "BARGAIN")
    expect_offer(offer, "DEAR DAD THE MUSEUM IS GREAT JASMINE SENT A TELEGRAM", 25)
    expect offer.contains("in place of 27d")
    expect_offer(
      ask("ann", "TRIM"),
      "DEAR DAD MUSEUM IS GREAT JASMINE SENT A TELEGRAM",
      23,
      left_out: "THE",
    )
  })
}

test "a phrase still matches when the word that was left out of it is cut" with scenarios {
  with_allowance(7, () => {
    expect_quote(write_to_mum("ann", "Send the money at once"), "SEND THE MONEY AT ONCE", 13)
    for line in ["TRIM", "YES"] { _ = ask("ann", line) }
    expect_quote(ask("ann", "CUT the"), "BARLEY", 5)
  })
}

test "an approved trim ends once every word that it left out has been cut" with scenarios {
  with_allowance(7, () => {
    expect_quote(write_to_mum("ann", "So very, very tired"), "SO VERY VERY TIRED", 11)
    _ = ask("ann", "TRIM")
    expect_quote(ask("ann", "YES"), "VERY TIRED", 7, left_out: "SO VERY")
    still_trimmed = ask("ann", "CUT so")
    expect_quote(still_trimmed, "VERY TIRED", 7, left_out: "VERY")
    expect not still_trimmed.contains("BARGAIN")
    quote = ask("ann", "CUT very")
    expect_quote(quote, "TIRED", 5)
    expect quote.contains("BARGAIN")
  })
}

test "words that a trim leaves out don't count as left to send" with scenarios {
  with_allowance(5, () => {
    expect_quote(write_to_mum("ann", "It is so"), "IT IS SO", 9)
    _ = ask("ann", "TRIM")
    expect_quote(ask("ann", "YES"), "SO", 5, left_out: "IT IS")
    expect ask("ann", "CUT so") == "That would leave no word to send."
    telegram = ask("ann", "SEND")
    expect model.field(telegram, "Reading") == "SO" and telegram.contains("You have 0d left.")
  })
}

test "a message that's cut to 100 words can be trimmed" with scenarios {
  with_server(() => {
    _ = write_to_aunt("ann", "the ".repeat(100) + "end")
    expect ask("ann", "TRIM") == "I can't trim a message of more than 100 words."
    _ = ask("ann", "CUT end")
    expect_offer(
      ask("ann", "TRIM"),
      "THE ".repeat(9).trim(),
      23,
      left_out: "THE ".repeat(91).trim(),
    )
  })
}
