import ./keyboard { type_keys }
import ./tariff
import ./wire

test "code words expand once, and other words stand for themselves" {
  book = parse("# money\n\nBADGER send money\nOTTER badger, please")
  wording = [
    WireWord { text: "OTTER" },
    WireWord { text: "BADGER" },
    WireWord { text: "NOW" },
    WireWord { text: "BADGER", is_quoted: true },
  ]
  expect book.expand(wording) == ["BADGER", "PLEASE", "SEND", "MONEY", "NOW", "BADGER"]
}

test "a visitor's word that is also a code word goes in inverted commas" {
  wording = merchants.plain_wording(["SAW", "A", "BADGER"])
  expect wire.print(wording) == `SAW A "BADGER"`
  expect merchants.expand(wording) == ["SAW", "A", "BADGER"]
}

test "an entry needs a phrase that can be sent, and a code word of its own" {
  expect parse("A one\n" + each("B", "B ...", "a two", "B café")) fails BadEntry { line_number: 2 }
}

test "an entry is refused unless it begins with exactly one word" {
  expect parse("A one\n{each("MR.X", "...")} all is well") fails BadEntry { line_number: 2 }
}

test "a code word may be an abbreviation, or have punctuation after it" {
  book = parse("O.K. all is well\nBADGER: send money")
  expect book.phrases.keys() == ["O.K", "BADGER"]
  expect book.phrases.values() == [["ALL", "IS", "WELL"], ["SEND", "MONEY"]]
}

type Keys = List<u8> where 1 <= it.size <= 6

fn typed(keys: [u8]) -> Text { type_keys(keys, "aZ5..,:'--(") }

// The owner writes two columns, and no word may cross from one to the other.
test "an entry is read as its owner wrote it, or else is refused" (left: Keys, right: List<Keys>) {
  first_column = typed(left)
  second_column = right.map(keys => typed(keys)).join(" ")
  line = each("", " ") + first_column + each(" ", "\t", "    ") + second_column
  codes = words.parse(first_column)
  phrase = words.parse(second_column)
  if codes.size == 1 and not phrase.is_empty() {
    expect parse(line).phrases == Map.of_pairs([(codes[0], phrase)])
  } else {
    expect parse(line) fails BadEntry { line_number: 1 }
  }
}

test "a search finds code words and phrases" {
  expect merchants.search(["SEND", "MONEY"]) == ["BADGER", "BARLEY"]
  expect merchants.search(["BADGER"]) == ["BADGER"]
  expect merchants.search([]).size == merchants.phrases.size
}

test "every entry in the merchant's book saves money, and has a phrase of its own" {
  for code, phrase in merchants.phrases {
    expect tariff.chargeable_words(code) < phrase.sum(word => tariff.chargeable_words(word))
    expect merchants.phrases.count((_, other) => other == phrase) == 1
    expect phrase.all(word => not merchants.phrases.has(word))
  }
}
