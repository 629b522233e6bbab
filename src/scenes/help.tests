// HELP and BYE, and lines that are slips or are too long.
import server/scenarios { write_bytes }
import ../main { with_server }
import ./helpers { arrive, ask, exchange, expect_quote, write_to_mum }

test "the clerk puts up with slips, and BYE ends the visit" with scenarios {
  with_server(() => {
    arrive("ann")
    expect exchange("ann", " \n") == "\r\n> "
    expect ask("ann", "hlep").starts_with("I beg your pardon?")
    expect exchange("ann", [0xff, 0, '\n']).starts_with("I beg your pardon?")
    expect ask("ann", "x".repeat(2001)) == "That won't fit on the form. Something shorter, please."
    help = ask("ann", "help")
    expect help.contains("leave the counter") and help.contains("\nTRIM ")
    expect help.contains("\nCUT words ")

    reply = write_bytes("ann", "bye\nhelp\n", 1s)
    expect reply.bytes() == "Good day to you. Next, please!\r\n"
    expect reply.is_closed()
  })
}

test "? and HELP with anything after it mean HELP, and QUIT by itself means BYE" with scenarios {
  with_server(() => {
    arrive("ann")
    _ = ask("ann", "TO Mum")
    help = ask("ann", "HELP")
    expect ask("ann", "?") == help and ask("ann", "HELP café") == help
    expect ask("ann", "QUIT now").starts_with("I beg your pardon?")

    reply = write_bytes("ann", "quit\r\n", 1s)
    expect reply.bytes() == "Good day to you. Next, please!\r\n"
    expect reply.is_closed()
  })
}

test "a curly mark takes three of a line's 2,000 bytes" with scenarios {
  marks = "’".repeat(665)
  expect "SAY {marks}a".size == 2000
  with_server(() => {
    expect_quote(write_to_mum("ann", "{marks}a"), "A", 5)
    expect ask("ann", "SAY {marks}ab") == "That won't fit on the form. Something shorter, please."
    expect_quote(ask("ann", "QUOTE"), "A", 5)
  })
}
