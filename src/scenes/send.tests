// TO, SAY and SEND: the quote, the telegram and the bill.
import server/scenarios
import ../main { with_allowance, with_server }
import ./helpers { arrive, ask }

test "a visitor is quoted a price, and gets a telegram and a bill for that price" with scenarios {
  with_server(() => {
    arrive("ann")
    expect ask("ann", "to May, Southampton").starts_with("What's the message?")
    expect ask("ann", "say Saw a badger!") == """
        To:       MAY SOUTHAMPTON
        Message:  SAW A "BADGER"
      Inverted commas show that your word isn't code. They count as a word.
      I count 3 words in the address and 4 in the message.
      With handling, that comes to 13d, and you have 24d.
      Type SEND to send it, or BARGAIN and I'll try to make it cheaper.
      """
    expect ask("ann", "send") == """
      Tap, tap, tap... and it's gone!

      =============================== TELEGRAM ===============================
        To:       MAY SOUTHAMPTON
        Message:  SAW A "BADGER"
      ---------------------------- AS IT IS READ -----------------------------
        Reading:  SAW A BADGER
      ------------------------------- CHARGES --------------------------------
        Handling                                      2d
        Address   MAY                    1 word       1d
        Address   SOUTHAMPTON            2 words      2d
        Message   SAW                    1 word       2d
        Message   A                      1 word       2d
        Message   "BADGER"               2 words      4d
        Total                                        13d
      ========================================================================

      You have 11d left. Type TO to start another, or BYE to leave.
      """
  })
}

test "a telegram that's over budget stays on the counter" with scenarios {
  with_allowance(6, () => {
    arrive("ann")
    _ = ask("ann", "to May")
    expect ask("ann", "say hello there").contains("You're 1d short")
    expect ask("ann", "send") == "No credit, I'm afraid. That costs 7d, and you have 6d."
    expect ask("ann", "bargain")
      .ends_with("You're 1d short, I'm afraid. CUT a word out, or SAY it in fewer words.")
    expect ask("ann", "say café").starts_with("The wire has no accents")
    expect ask("ann", "quote").contains("Message:  HELLO THERE")
    expect ask("ann", "say hello").contains("comes to 5d, and you have 6d")
    expect ask("ann", "send").contains("You have 1d left. That won't buy another")
  })
}
