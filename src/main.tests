// These tests run the real main on a simulated network and clock.
import server/scenarios { checkpoint, send_sigterm, wait, write_bytes }

fn with_server(scenario: fn()) {
  scenarios.run(main, settings: ["--listen", "127.0.0.1:8090"], scenario)
}

// Sends bytes on the visitor's connection, and returns what arrives within a second.
fn exchange(visitor: Str, bytes: [u8]) -> Text {
  write_bytes(visitor, bytes, 1s).bytes().utf8_lossy()
}

fn arrive(visitor: Str) {
  expect exchange(visitor, "").contains("THE TELEGRAPH OFFICE")
}

// Types a line, and returns the clerk's reply without the prompt that has to follow it.
fn ask(visitor: Str, line: Str) -> Text {
  reply = exchange(visitor, "{line}\r\n")
  (reply.strip_suffix("\r\n\r\n> ") else panic("no prompt after {reply}")).replace("\r\n", "\n")
}

test "the clerk puts up with slips, and BYE ends the visit" with scenarios {
  with_server(() => {
    arrive("ann")
    expect exchange("ann", " \n") == "\r\n> "
    expect ask("ann", "hlep").starts_with("I beg your pardon?")
    expect exchange("ann", [0xff, 0, '\n']).starts_with("I beg your pardon?")
    expect ask("ann", "x".repeat(2001)) == "That won't fit on the form. Something shorter, please."
    expect ask("ann", "help").contains("leave the counter")

    reply = write_bytes("ann", "bye\nhelp\n", 1s)
    expect reply.bytes() == "Good day to you. Next, please!\r\n"
    expect reply.is_closed()
  })
}

test "the tariff is on show" with scenarios {
  with_server(() => {
    arrive("ann")
    expect ask("ann", "tariff").contains("Each word of the message       2d")
  })
}

test "a visitor looks things up in the phrase book" with scenarios {
  with_server(() => {
    arrive("ann")
    expect ask("ann", "book station") == """
      THE MERCHANT'S PHRASE BOOK
        AMBER      MEET ME AT THE STATION
        ANVIL      AT THE STATION
      """
    expect ask("ann", "book").lines().size > 50
    expect ask("ann", "book zeppelin").starts_with("The book has nothing for that.")
    expect ask("ann", "book #") == "The wire has no signal for #. Please spell it out."
    expect ask("ann", "book \u{1b}[2J").starts_with("The wire has no accents or special signs.")
  })
}

test "a visitor has ten minutes to think" with scenarios {
  with_server(() => {
    arrive("ann")
    wait(9m)
    expect exchange("ann", "") == ""
    wait(1m)
    expect exchange("ann", "") == "\r\nIt seems that you've gone. Next, please!\r\n"
  })
}

test "a shutdown doesn't wait for an idle visitor" with scenarios {
  with_server(() => {
    arrive("ann")
    since = checkpoint()
    send_sigterm()
    expect since.exit_codes() == [0]
    expect checkpoint().at - since.at < 3000
    expect exchange("ann", "") == "\r\nThe office is closing. Good day to you.\r\n"
  })
}
