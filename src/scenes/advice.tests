// What the clerk tells a visitor to do next.
import server/scenarios
import ../main { with_allowance, with_server }
import ./helpers {
  arrive, ask, dear_dad, expect_advice_to_reword, expect_no_trim, expect_quote, school_trip,
  write_to_aunt, write_to_mum,
}

test "the clerk doesn't ask for a shorter message when no message would do" with scenarios {
  with_allowance(5, () => {
    arrive("ann")
    _ = ask("ann", "to Aunt May, Leeds")
    for line in ["say hi", "bargain"] {
      expect ask("ann", line)
        .ends_with("You're 2d short, and the address is too long. Type TO and a shorter one.")
    }

    _ = ask("ann", "to May")
    expect ask("ann", "send").contains("You have 0d left.")
    _ = ask("ann", "to May")
    expect ask("ann", "say hi")
      .ends_with("You're 5d short, and the cheapest telegram is 5d. Type BYE to leave.")
  })
}

test "the clerk only advises a cut if there's a word outside the approved code" with scenarios {
  with_allowance(6, () => {
    expect_quote(
      write_to_mum("ann", "Come home at once, love to all"),
      "COME HOME AT ONCE LOVE TO ALL",
      17,
    )
    _ = ask("ann", "BARGAIN")
    quote = ask("ann", "YES")
    expect_quote(quote, "FLAGON FLINT", 7)
    expect_advice_to_reword(quote)
    expect ask("ann", "CUT love to all").starts_with("LOVE is part of FLINT,")

    for line in ["SAY Come home at once Jo", "BARGAIN"] { _ = ask("ann", line) }
    with_jo = ask("ann", "YES")
    expect_quote(with_jo, "FLAGON JO", 7)
    expect with_jo.ends_with("1d short, I'm afraid. CUT a word out, or SAY it in fewer words.")
    expect_quote(ask("ann", "CUT Jo"), "FLAGON", 5)
  })
}

test "the clerk doesn't advise cutting the only word" with scenarios {
  message = each("Unfortunately", "badger", "No no")
  with_allowance(5, () => {
    arrive("ann")
    for line in ["TO Mum", "SAY {message}"] { _ = ask("ann", line) }
    quote = ask("ann", "BARGAIN")
    expect quote.contains("comes to 7d,")
    expect_advice_to_reword(quote)
  })
}

test "the clerk doesn't advise cutting a word that's already left out" with scenarios {
  with_allowance(7, () => {
    arrive("ann")
    for line in ["TO Mum", "SAY So come home at once, love to all", "TRIM"] { _ = ask("ann", line) }
    expect_quote(ask("ann", "YES"), "FLAGON FLINT", 7, left_out: "SO")
    quote = ask("ann", "TO Aunt May")
    expect_quote(quote, "FLAGON FLINT", 8, left_out: "SO")
    expect_advice_to_reword(quote)
    expect_quote(ask("ann", "CUT so"), "FLAGON FLINT", 8)
  })
}

test "nothing that the clerk says suggests BARGAIN while an approved trim stands" with scenarios {
  with_server(() => {
    _ = write_to_aunt("ann", school_trip)
    for line in ["TRIM", "YES"] { _ = ask("ann", line) }
    for line in ["YES", "NO", "NO a"] { expect ask("ann", line) == "I have no suggestion waiting." }
    expect ask("ann", "TO {"May ".repeat(5)}").contains("You're 1d short. Type TRIM ")
    expect ask("ann", "TO {"May ".repeat(15)}").ends_with("SAY it in fewer words.")
    expect_no_trim(ask("ann", "TRIM"), 29)
    expect ask("ann", "TO Mum").contains("Left out: WE'RE A\n")
    expect ask("ann", "SAY hello").ends_with("or BARGAIN and I'll try to make it cheaper.")
  })
}

test "a cut that's refused doesn't suggest BARGAIN while an approved trim stands" with scenarios {
  with_server(() => {
    _ = write_to_aunt("ann", dear_dad)
    for line in ["TRIM", "YES", "TO {"May ".repeat(15)}"] { _ = ask("ann", line) }
    expect ask("ann", "CUT have").ends_with("approved.\nTo lose it, SAY your message again.")
    _ = ask("ann", "TO Aunt May, Leeds")
    expect ask("ann", "CUT have")
      .ends_with("approved.\nType TRIM to start again, and CUT it before you say YES.")
    _ = ask("ann", "TRIM")
    expect ask("ann", "CUT have").contains("GREAT AND I SENT")
  })
}
