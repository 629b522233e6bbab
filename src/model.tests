// A plain model of one visit, written from README.md and NOTES.md. It shares no code with the
// program, and only sees the text that a visitor reads. scenes/against_model.tests runs it against
// the server.

const book_file: Str = embed "phrases.txt"

// The lines of the book, each a code word and then its phrase.
pub const entries: List<List<Text>> = book_file.lines()
  .filter(line => not line.is_blank() and not line.starts_with("#"))
  .map(line => split(line.upper_ascii()))

fn split(text: Str) -> List<Text> { text.words().map(word => copy word) }

// Takes out the layout, so that it doesn't matter where lines are wrapped.
pub fn flatten(speech: Str) -> Text { split(speech).join(" ") }

// The words beside a label, including any that are wrapped onto more lines.
pub fn field(speech: Str, label: Str) -> Text? {
  rest = try speech.replace("\n" + " ".repeat(12), " ").cut_text("  {label}:").1
  flatten(rest.cut('\n').0)
}

fn phrase_for(word: Str) -> List<Text>? {
  copy (try entries.first_where(entry => entry[0] == word))[1..]
}

fn is_code(word: Str) -> Bool { phrase_for(word) is not none }

fn plainly(words: [Text]) -> List<Text> {
  words.map(word => if is_code(word) { "\"{word}\"" } else { copy word })
}

fn count(printed: Str) -> Int {
  word = printed.trim_chars("\"")
  per_word = if word.bytes.any(byte => byte is '0'..='9') { 5 } else { 10 }
  (word.size + per_word - 1) / per_word + if word == printed { 0 } else { 1 }
}

fn count_all(words: [Text]) -> Int { words.sum(word => count(word)) }

// Tries every way of cutting the message into words and phrases.
fn fewest_words(message: [Text], declined: [Text]) -> Int {
  if message.is_empty() { return 0 }
  var fewest = count_all(plainly(message[..1])) + fewest_words(message[1..], declined)
  for entry in entries {
    if message.first_items(entry.size - 1) == entry[1..] and not declined.has(entry[0]) {
      fewest = min(fewest, count(entry[0]) + fewest_words(message[entry.size - 1..], declined))
    }
  }

  fewest
}

const small_words: List<Text> =
  split("A AN THE AND SO VERY REALLY JUST PLEASE I WE IT MY OUR AM IS ARE HAVE HAS I'M WE'RE IT'S")

fn without(message: [Text], positions: [Int]) -> List<Text> {
  var rest = List<Text>()
  for at, word in message {
    if not positions.has(at) { rest.push(word) }
  }

  rest
}

pub data Model {
  purse: Int,
  address: List<Text> = [],
  message: List<Text> = [],
  wording: List<Text> = [],  // as it's printed
  offer: List<Text>? = none,
  declined: List<Text> = [],  // code words, and small words that have to stay
  gaps: List<Int> = [],       // the positions that the offer leaves out, or else that the form does
}

pub fn Model.left_out(self) -> List<Text> { @gaps.map(at => copy @message[at]) }

pub fn Model.offered_codes(self) -> List<Text> {
  if @offer is some(offer) { offer.filter(word => is_code(word)) } else { [] }
}

// Takes a command in capitals, and checks the clerk's reply to it.
pub fn Model.hear(edit self, line: Str, speech: Str) {
  reply = flatten(speech)
  words = split(line)
  rest = copy words[1..]
  if words[0][..] is "YES" | "NO" and @offer is none {
    expect reply.starts_with("I have no suggestion waiting.")
    expect reply.contains("BARGAIN") == @gaps.is_empty()
    return
  }

  match words[0][..] {
    "TO" => @address = rest
    "SAY" => {
      @wording = plainly(rest)
      @message = rest
      @offer = none
      @gaps = []
    }
    "CUT" => if not @message.is_empty() and not @cut(rest, reply) { return }
    "BARGAIN" => if @is_filled_in() { @bargain([], reply) }
    "TRIM" => if @is_filled_in() and not @trim([], speech) { return }
    "YES" => @wording = @offer.take() else panic("no offer")
    "NO" if rest.is_empty() => {
      @offer = none
      @gaps = []
    }
    "NO" => {
      if rest.first_where(word => not (@offered_codes() + @left_out()).has(word)) is some(wrong) {
        expect reply == "{wrong} isn't one of the code words that I suggested."
        return
      }

      if @gaps.is_empty() {
        @bargain(@declined + rest, reply)
      } else if not @trim(@declined + rest, speech) {
        return
      }
    }
    "SEND" => if @is_filled_in() { return @send(reply) }
    "QUOTE" => {}
    else => panic("not a command: {line}")
  }

  @expect_standing(reply)
}

fn Model.is_filled_in(self) -> Bool { not @address.is_empty() and not @message.is_empty() }

fn Model.price(self, wording: [Text]) -> Int { 2 + count_all(@address) + 2 * count_all(wording) }

// Any of the cheapest wordings will do, so this checks the clerk's choice and then adopts it.
fn Model.bargain(edit self, take declined: List<Text>, reply: Str) {
  @wording = plainly(@message)
  @declined = declined
  @offer = none
  @gaps = []
  fewest = fewest_words(@message, @declined)
  if fewest == count_all(@wording) {
    expect reply.starts_with("The book can save you nothing more.")
    return
  }

  shown = reply.cut_text("Message:").1 else panic("no offer in {reply}")
  @adopt(split(shown.cut_text("That would be").0))
}

fn Model.adopt(edit self, take offer: List<Text>) {
  meant = without(@message, @gaps)
  expect count_all(offer) == fewest_words(meant, @declined)
  expect not offer.any(word => is_code(word) and @declined.has(word))
  expect offer.flat_map(word => phrase_for(word) else [copy word.trim_chars("\"")]) == meant
  @offer = offer
}

// Every way to leave out small words, as (how many, price, positions), in the order of preference.
fn Model.trims(self, declined: [Text]) -> List<(Int, Int, List<Int>)> {
  var sets: List<List<Int>> = [[]]
  for at, word in @message {
    if small_words.has(word) and not declined.has(word) { sets += sets.map(set => set + [at]) }
  }

  sets
    .filter(set => set.size < @message.size)
    .map(
      set => (set.size, @price([]) + 2 * fewest_words(without(@message, set), declined), copy set)
    )
    .sorted()
}

// Returns false if the clerk has to refuse.
fn Model.trim(edit self, take declined: List<Text>, speech: Str) -> Bool {
  if @message.size > 100 {
    expect speech == "I can't trim a message of more than 100 words."
    return false
  }

  trims = @trims(declined)
  (_, _, gaps) = trims.first_where(trim => trim.1 <= @purse) else {
    lowest = trims.map(trim => trim.1).min() else panic("no trims")
    expect speech
      == "No trim fits, I'm afraid. The lowest price is {lowest}d, and you have {@purse}d."
    return false
  }

  if gaps.is_empty() {
    @bargain(declined, flatten(speech))
  } else {
    @wording = plainly(@message)
    @declined = declined
    @gaps = gaps
    @adopt(split(field(speech, "Message") else panic("no offer in {speech}")))
  }

  true
}

// Returns false if the clerk has to refuse.
fn Model.cut(edit self, named: [Text], reply: Str) -> Bool {
  if named.first_where(word => not @message.has(word)) is some(wrong) {
    expect reply == "{wrong} isn't one of the words that you wrote in your message."
    return false
  }

  // Writes the message again as if those words were never typed. An open trim isn't kept.
  var message = List<Text>(), gaps = List<Int>()
  for at, word in @message {
    if named.has(word) { continue }
    if @offer is none and @gaps.has(at) { gaps.push(message.size) }
    message.push(word)
  }

  if gaps.size == message.size {
    expect reply == "That would leave no word to send."
    return false
  }

  reasons = @wording.flat_map(
    code => (phrase_for(code) else [])
      .filter(word => named.has(word))
      .map(word => "{word} is part of {code}, a code word that you approved.")
  )
  if not reasons.is_empty() {
    expect reasons.any(reason => reply.starts_with(reason))
    expect reply.contains("BARGAIN") == @gaps.is_empty()
    expect reply.contains("TRIM") == (not @gaps.is_empty() and @can_trim())
    return false
  }

  @wording = @wording.filter(word => not plainly(named).has(word))
  @message = message
  @gaps = gaps
  @offer = none
  true
}

fn Model.can_trim(self) -> Bool {
  @message.size <= 100 and @trims([]).any(trim => trim.1 <= @purse)
}

// Whether there's a word that the clerk would agree to cut, for a lower price.
fn Model.can_cut_for_less(self) -> Bool {
  @message.any(word => {
    rest = @wording.filter(sent => not plainly([word]).has(sent))
    is_in_code = @wording.any(code => (phrase_for(code) else []).has(word))
    not is_in_code and not rest.is_empty() and @price(rest) < @price(@wording)
  })
}

fn Model.expect_standing(self, reply: Str) {
  if @address.is_empty() {
    expect reply.starts_with("Who is it for?")
  } else if @message.is_empty() {
    expect reply.starts_with("What's the message?")
  } else if @offer is some(offer) {
    meanings = Set.of(@offered_codes())
      .map(code => "{code} {(phrase_for(code) else panic("not code")).join(" ")}")
    var shown = "{meanings.join(" ")} Message: {offer.join(" ")}"
    if not @gaps.is_empty() {
      reading = without(@message, @gaps).join(" ")
      shown = flatten("Left out: {@left_out().join(" ")} {shown} Reading: {reading}")
    }

    expect reply.contains(
      "... {shown} That would be {@price(offer)}d"
        + " in place of {@price(@wording)}d, and you have {@purse}d."
    )
  } else {
    @expect_quote(reply)
  }
}

fn Model.expect_quote(self, reply: Str) {
  price = @price(@wording)
  has_quotes = @wording.any(word => word.starts_with("\""))
  next = @left_out_line() + if has_quotes { "Inverted commas" } else { "I count" }
  advice = if price > @purse { "You're {price - @purse}d short" } else { "Type SEND" }
  expect reply.contains("To: {@address.join(" ")} Message: {@wording.join(" ")} {next}")
  expect reply.contains(
    "I count {counted(count_all(@address))} in the address and {count_all(@wording)} in the message."
      + " With handling, that comes to {price}d, and you have {@purse}d. {advice}"
  )

  can_bargain = @gaps.is_empty()
    and not reply.starts_with("The book can save")
    and not @wording.any(word => is_code(word))
  has_room = @price(["WORD"]) <= @purse
  must_shorten = price > @purse and has_room and not can_bargain
  can_trim = must_shorten and @can_trim()
  can_cut = must_shorten and not can_trim and @can_cut_for_less()
  expect reply.contains("BARGAIN") == (can_bargain and has_room)
  expect reply.contains("TRIM") == can_trim
  expect reply.contains("CUT") == can_cut and reply.contains("fewer words") == can_cut
  expect reply.contains("fewer or shorter words") == (must_shorten and not can_trim and not can_cut)
}

fn Model.left_out_line(self) -> Text {
  if @gaps.is_empty() { "" } else { "Left out: {@left_out().join(" ")} " }
}

fn counted(words: Int) -> Text {
  if words == 1 { "1 word" } else { "{words} words" }
}

fn Model.send(edit self, reply: Str) {
  price = @price(@wording)
  if @offer is not none {
    expect reply.starts_with("First tell me if you approve")
  } else if price > @purse {
    expect reply == "No credit, I'm afraid. That costs {price}d, and you have {@purse}d."
  } else {
    items = @address.map(word => "Address {word} {counted(count(word))} {count(word)}d")
      + @wording.map(word => "Message {word} {counted(count(word))} {2 * count(word)}d")
    expect reply.contains("= To: {@address.join(" ")} Message: {@wording.join(" ")} --")
    expect reply.contains("- Reading: {without(@message, @gaps).join(" ")} {@left_out_line()}--")
    expect reply.contains("- Handling 2d {items.join(" ")} Total {price}d ==")
    expect reply.contains("You have {@purse - price}d left.")
    self = Model { purse: @purse - price }
  }
}
