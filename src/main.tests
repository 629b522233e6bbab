// These tests run the real main on a simulated network and clock.
import tasks
import server/scenarios { checkpoint, send_sigterm, wait, write_bytes }
import ./model
import ./scenes/helpers { arrive, ask, exchange, expect_offer, expect_quote, write_to_mum }

// Each visitor has the usual 24d.
pub fn with_server(scenario: fn()) {
  scenarios.run(main, settings: ["--listen", "127.0.0.1:8090"], scenario)
}

pub fn with_allowance(pence: Int, scenario: fn()) {
  scenarios.run(main, settings: ["--listen", "127.0.0.1:8090", "--allowance", "{pence}"], scenario)
}

test "a closing inverted comma isn't charged as a word" with scenarios {
  with_server(() => {
    arrive("ann")
    _ = ask("ann", "to May")
    expect ask("ann", "say He said 'go away.'").contains("4 in the message")
    expect ask("ann", "say '...'").starts_with("What's the message?")
  })
}

test "a dash doesn't hide a phrase" with scenarios {
  message =
    each("Have arrived safely--send money--at once", "Have arrived safely--send money---at once")
  with_server(() => {
    expect_quote(write_to_mum("ann", message), "HAVE ARRIVED SAFELY SEND MONEY AT ONCE", 17)
    expect_offer(ask("ann", "BARGAIN"), "ACORN BARLEY", 7)
  })
}

test "a hyphen at the end of a word doesn't hide a phrase" with scenarios {
  with_server(() => {
    expect_quote(
      write_to_mum("ann", "arrived safely- send money -at once"),
      "ARRIVED SAFELY SEND MONEY AT ONCE",
      15,
    )
    expect_offer(ask("ann", "BARGAIN"), "ABACUS BARLEY", 7)
  })
}

test "a number keeps the marks at its ends, but not a dash" with scenarios {
  with_server(() => {
    expect_quote(
      write_to_mum("ann", "Send 10/- it's -5--6' of snow"),
      "SEND 10/- IT'S -5 6' OF SNOW",
      17,
    )
  })
}

test "single inverted commas don't hide a phrase" with scenarios {
  message = each("'Come home.'", "'come home'")
  with_server(() => {
    expect_quote(write_to_mum("ann", message), "COME HOME", 7)
    expect_offer(ask("ann", "BARGAIN"), "FIDDLE", 5)
    _ = ask("ann", "YES")
    telegram = ask("ann", "SEND")
    expect telegram.contains("Reading:  COME HOME\n") and telegram.contains("You have 19d left.")
  })
}

test "apostrophes and hyphens only stay inside a word" with scenarios {
  with_server(() => {
    expect_quote(
      write_to_mum("ann", "'Tis the boys' dog, don't worry, mother-in-law"),
      "TIS THE BOYS DOG DON'T WORRY MOTHER-IN-LAW",
      19,
    )
    expect_offer(ask("ann", "BARGAIN"), "TIS THE BOYS DOG FERRET MOTHER-IN-LAW", 17)
  })
}

test "an address loses its marks, and single inverted commas don't disguise a code word"
    with scenarios {
  with_server(() => {
    arrive("ann")
    for line in ["TO Mum", "TO 'Rose Cottage'--Leeds"] { _ = ask("ann", line) }
    reply = ask("ann", "SAY 'badger'")
    expect reply.starts_with("  To:       ROSE COTTAGE LEEDS\n  Message:  \"BADGER\"\n")
    expect reply.contains("comes to 9d,")
  })
}

test "marks don't hide a phrase from a search of the book" with scenarios {
  with_server(() => {
    arrive("ann")
    for line in ["BOOK come home", "BOOK 'come home'", "BOOK come--home"] {
      expect ask("ann", line) == """
        THE MERCHANT'S PHRASE BOOK
          FIDDLE     COME HOME
          FLAGON     COME HOME AT ONCE
        """
    }
  })
}

test "a point only stays between lone letters, in an address too" with scenarios {
  with_server(() => {
    arrive("ann")
    for line in ["TO Mum", "TO J.R.Hartley, U. S. A."] { _ = ask("ann", line) }
    quote = ask("ann", "SAY I can't.I am out at 9a.m. or 3.30p.m.")
    expect_quote(quote, "I CAN'T I AM OUT AT 9A.M OR 3.30P.M", 27)
    expect model.field(quote, "To") == "J.R HARTLEY U S A"
    expect quote.contains("I count 5 words in the address and 10 in the message.")
  })
}

test "curly apostrophes and inverted commas are read as straight ones" with scenarios {
  with_server(() => {
    expect_quote(write_to_mum("ann", "Don’t worry, “all is ‘well’”"), "DON'T WORRY ALL IS WELL", 13)
    offer = ask("ann", "BARGAIN")
    expect_offer(offer, "FERRET FALCON", 7)
    expect ask("ann", "SAY “Café”").starts_with("The wire has no accents or special signs.")
    expect ask("ann", "QUOTE") == offer
    expect_quote(ask("ann", "CUT don’t"), "WORRY ALL IS WELL", 11)
    expect ask("ann", "BOOK don’t") == "THE MERCHANT'S PHRASE BOOK\n  FERRET     DON'T WORRY"
  })
}

test "visitors who type at once each have their own form and purse" with scenarios {
  with_server(() => {
    replies = simulate(only: [], () => tasks.map_index(3, i => {
      exchange("visitor-{i}", "to desk {i}\nsay {"hi ".repeat(i + 1)}\nsend\nsend\n")
    }))

    for i, reply in replies {
      expect reply.count("TELEGRAM") == 1 and reply.count("To:       DESK {i}") == 2
      expect reply.contains("You have {18 - 2 * i}d left.")
    }
  })
}

test "the clerk puts up with slips, and BYE ends the visit" with scenarios {
  with_server(() => {
    arrive("ann")
    expect exchange("ann", " \n") == "\r\n> "
    expect ask("ann", "hlep").starts_with("I beg your pardon?")
    expect exchange("ann", [0xff, 0, '\n']).starts_with("I beg your pardon?")
    expect ask("ann", "x".repeat(2001)) == "That won't fit on the form. Something shorter, please."
    help = ask("ann", "help")
    expect help.contains("leave the counter") and help.contains("\nTRIM ")
    expect help.contains("\nCUT words ")

    reply = write_bytes("ann", "bye\nhelp\n", 1s)
    expect reply.bytes() == "Good day to you. Next, please!\r\n"
    expect reply.is_closed()
  })
}

test "the tariff is on show" with scenarios {
  with_server(() => {
    arrive("ann")
    expect ask("ann", "tariff") == """
      THE TARIFF (d stands for pence)
        Handling, for each telegram    2d
        Each word of the address       1d
        Each word of the message       2d
      A long word counts once for every 10 letters or part of 10. With a
      figure in it, it counts once for every 5 characters or part of 5.
      If one of your own words is a code word in the book, it goes in
      inverted commas, and those count as one more word.
      Punctuation isn't sent. If you need a full stop, write STOP.
      If you approve, TRIM may leave out these small words:
        A AN THE AND SO VERY REALLY JUST PLEASE I WE IT MY OUR AM IS ARE HAVE
        HAS I'M WE'RE IT'S
      """
  })
}

test "a visitor looks things up in the phrase book" with scenarios {
  with_server(() => {
    arrive("ann")
    expect ask("ann", "book station") == """
      THE MERCHANT'S PHRASE BOOK
        AMBER      MEET ME AT THE STATION
        ANVIL      AT THE STATION
      """
    expect ask("ann", "book").lines().size > 50
    expect ask("ann", "book zeppelin").starts_with("The book has nothing for that.")
    expect ask("ann", "book #") == "The wire has no signal for #. Please spell it out."
    expect ask("ann", "book \u{1b}[2J").starts_with("The wire has no accents or special signs.")
  })
}

test "a visitor has ten minutes to think" with scenarios {
  with_server(() => {
    arrive("ann")
    wait(9m)
    expect exchange("ann", "") == ""
    wait(1m)
    expect exchange("ann", "") == "\r\nIt seems that you've gone. Next, please!\r\n"
  })
}

// Runs the counter as main does, but with few enough windows to fill.
fn with_two_windows(scenario: fn()) {
  scenarios.run(() => {
    has_listened = listener.serve(
      "127.0.0.1",
      scenarios.port,
      listener.Options { ..talk.options, max_connections: 2 },
      _ => {},
      connection => talk.handle_connection(edit connection, 24),
      talk.send_goodbye,
    )
    if has_listened { 0 } else { 1 }
  }, scenario)
}

fn be_turned_away(visitor: Str) {
  reply = write_bytes(visitor, "", 10s)
  expect reply.bytes() == "\r\nEvery window is busy. Please call again shortly.\r\n"
  scenarios.close(visitor)
}

test "a visitor who's reading the greeting keeps their window in a crowd" with scenarios {
  with_two_windows(() => {
    arrive("ann")
    arrive("bo")
    _ = ask("bo", "to May")
    wait(6s)
    be_turned_away("cy")
    expect ask("ann", "to May").starts_with("What's the message?")
  })
}

test "a window is kept until its visitor leaves or has had ten minutes" with scenarios {
  lines_typed = each(0..=3)
  does_leave = each(true, false)
  with_two_windows(() => {
    for visitor in ["ann", "bo"] {
      arrive(visitor)
      for line in ["to May", "say send money", "bargain"][..lines_typed] { _ = ask(visitor, line) }
    }

    for pause in [0s, 10s, 9m] {
      wait(pause)
      be_turned_away("cy")
      expect exchange("ann", "") == "" and exchange("bo", "") == ""
    }

    if does_leave { _ = exchange("ann", "bye\n") } else { wait(1m) }
    wait(5s)
    arrive("cy")
  })
}

test "a second server on the same port says why it can't start" with scenarios {
  with_server(() => {
    second = scenarios.run_command("--listen 127.0.0.1:8090")
    expect second.exit_code == 1 and second.stdout == ""
    expect second.stderr.contains("the address is already in use")
    arrive("ann")
  })
}

test "a bad option stops the server from starting" with scenarios {
  arguments = each("", "--listen nowhere", "--listen 127.0.0.1:8090 --allowance -1")
  scenarios.run(main, autostart: false, () => {
    expect scenarios.run_command(arguments).exit_code == 2
  })
}

test "a shutdown doesn't wait for an idle visitor" with scenarios {
  with_server(() => {
    arrive("ann")
    since = checkpoint()
    send_sigterm()
    expect since.exit_codes() == [0]
    expect checkpoint().at - since.at < 3000
    expect exchange("ann", "") == "\r\nThe office is closing. Good day to you.\r\n"
  })
}

test "BOOK shows every entry of the book's file" with scenarios {
  with_server(() => {
    arrive("ann")
    expect ask("ann", "book").lines()[1..].map(line => model.flatten(line))
      == model.entries.map(entry => entry.join(" "))
  })
}

test "? and HELP with anything after it mean HELP, and QUIT by itself means BYE" with scenarios {
  with_server(() => {
    arrive("ann")
    _ = ask("ann", "TO Mum")
    help = ask("ann", "HELP")
    expect ask("ann", "?") == help and ask("ann", "HELP café") == help
    expect ask("ann", "QUIT now").starts_with("I beg your pardon?")

    reply = write_bytes("ann", "quit\r\n", 1s)
    expect reply.bytes() == "Good day to you. Next, please!\r\n"
    expect reply.is_closed()
  })
}

test "a number may lose a mark, and an abbreviation may be split" with scenarios {
  with_server(() => {
    expect_quote(write_to_mum("ann", `- 5, --5, dose.5, 10/-- 5' 10"`), "5 5 DOSE 5 10/ 5' 10", 17)
    expect_quote(ask("ann", "SAY U.S.A's mid-a.m. a''b.c"), "U.S A'S MID-A.M A''B.C", 11)
  })
}

test "a curly mark takes three of a line's 2,000 bytes" with scenarios {
  marks = "’".repeat(665)
  expect "SAY {marks}a".size == 2000
  with_server(() => {
    expect_quote(write_to_mum("ann", "{marks}a"), "A", 5)
    expect ask("ann", "SAY {marks}ab") == "That won't fit on the form. Something shorter, please."
    expect_quote(ask("ann", "QUOTE"), "A", 5)
  })
}

test "a line that looks like a browser's only closes the connection if it's the first"
    with scenarios {
  with_server(() => {
    expect_quote(write_to_mum("ann", "see HTTP/1.1"), "SEE HTTP/1.1", 9)

    arrive("bo")
    reply = write_bytes("bo", "SAY see HTTP/1.1\r\n", 1s)
    expect reply.bytes().is_empty() and reply.is_closed()
  })
}
