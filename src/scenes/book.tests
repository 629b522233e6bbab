// BOOK and TARIFF.
import server/scenarios
import ../main { with_server }
import ../model
import ./helpers { arrive, ask }

test "a visitor looks things up in the phrase book" with scenarios {
  with_server(() => {
    arrive("ann")
    expect ask("ann", "book station") == """
      THE MERCHANT'S PHRASE BOOK
        AMBER      MEET ME AT THE STATION
        ANVIL      AT THE STATION
      """
    expect ask("ann", "book").lines().size > 50
    expect ask("ann", "book zeppelin").starts_with("The book has nothing for that.")
    expect ask("ann", "book #") == "The wire has no signal for #. Please spell it out."
    expect ask("ann", "book \u{1b}[2J").starts_with("The wire has no accents or special signs.")
  })
}

test "marks don't hide a phrase from a search of the book" with scenarios {
  with_server(() => {
    arrive("ann")
    for line in ["BOOK come home", "BOOK 'come home'", "BOOK come--home"] {
      expect ask("ann", line) == """
        THE MERCHANT'S PHRASE BOOK
          FIDDLE     COME HOME
          FLAGON     COME HOME AT ONCE
        """
    }
  })
}

test "BOOK shows every entry of the book's file" with scenarios {
  with_server(() => {
    arrive("ann")
    expect ask("ann", "book").lines()[1..].map(line => model.flatten(line))
      == model.entries.map(entry => entry.join(" "))
  })
}

test "the tariff is on show" with scenarios {
  with_server(() => {
    arrive("ann")
    expect ask("ann", "tariff") == """
      THE TARIFF (d stands for pence)
        Handling, for each telegram    2d
        Each word of the address       1d
        Each word of the message       2d
      A long word counts once for every 10 letters or part of 10. With a
      figure in it, it counts once for every 5 characters or part of 5.
      If one of your own words is a code word in the book, it goes in
      inverted commas, and those count as one more word.
      Punctuation isn't sent. If you need a full stop, write STOP.
      If you approve, TRIM may leave out these small words:
        A AN THE AND SO VERY REALLY JUST PLEASE I WE IT MY OUR AM IS ARE HAVE
        HAS I'M WE'RE IT'S
      """
  })
}
