test "ten letters make a word, or five characters if any is a figure" {
  expect chargeable_words("A") == 1
  expect chargeable_words("BIRMINGHAM") == 1
  expect chargeable_words("SOUTHAMPTON") == 2
  expect chargeable_words("X".repeat(20)) == 2
  expect chargeable_words("X".repeat(21)) == 3
  expect chargeable_words("10:30") == 1
  expect chargeable_words("10:30AM") == 2
  expect chargeable_words("ROOM12") == 2
}

test "a telegram is quoted and itemized" {
  address: List<Text> = ["MAY", "SOUTHAMPTON"]
  send = WireWord { text: "SEND" }
  badger = WireWord { text: "BADGER", is_quoted: true }

  expect quote(address, [send, badger]) == Quote { address_words: 3, message_words: 3, pence: 11 }
  expect itemize(address, [send, badger]) == [
    Item { charge: :handling, words: 0, pence: 2 },
    Item { charge: :address_word("MAY"), words: 1, pence: 1 },
    Item { charge: :address_word("SOUTHAMPTON"), words: 2, pence: 2 },
    Item { charge: :message_word(send), words: 1, pence: 2 },
    Item { charge: :message_word(badger), words: 2, pence: 4 },
  ]
}

test "the items add up to the quote" (address: List<Text>, wording: List<WireWord>) {
  expect itemize(address, wording).sum(item => item.pence) == quote(address, wording).pence
}
