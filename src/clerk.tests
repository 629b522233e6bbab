// The proofs end at the replies, so this checks the rules again on the text that a visitor reads.
import ./book
import ./command
import ./keyboard { letters_and_figures, type_keys }
import ./model

// Pieces of a message, as they're typed and as they should be read. Many make overlapping phrases.
table Piece  | typed: Str     | reading: Str {
  please     | "Please"       | "PLEASE"
  send       | "send"         | "SEND"
  send_money | "send money"   | "SEND MONEY"
  more_money | "more money"   | "MORE MONEY"
  at_once    | "at once!"     | "AT ONCE"
  badger     | "Badger,"      | "BADGER"
  amount     | "$1,000.50"    | "$1,000.50"
  long       | "immediately." | "IMMEDIATELY"
}

type Pieces = List<Piece> where 1 <= it.size <= 8

// Whole lines that a visitor may type once they've written a message.
table Step      | line: Str {
  short_address | "to May"
  long_address  | "to Aunt May, Southampton"
  bargain       | "bargain"
  approve       | "yes"
  reject        | "no"
  no_badger     | "no badger"
  no_dahlia     | "no dahlia"
  quote         | "quote"
  send          | "send"
}

// A message, and what the visitor types after it.
type Attempt { message: Pieces, steps: List<Step> }

fn type_line(edit visit: Visit, line: Str) -> Text {
  :request(request) = command.parse(line) else panic("not a request")
  reply = visit.answer(request)
  announce(reply, visit)
}

fn between(speech: Str, start: Str, end: Str) -> Str? {
  (try speech.cut_text(start).1).cut_text(end).0
}

fn pence_after(speech: Str, start: Str) -> Int? {
  (try between(speech, start, "d")).trim().to_int()
}

// The words beside a label, which are none if there's no such line.
fn words_in(speech: Str, label: Str) -> List<Text> {
  (model.field(speech, label) else "").words().map(word => copy word)
}

// Reads the printed telegram with the printed book.
fn decode(printed: [Text], page: Str) -> Text {
  printed
    .map(word => copy (between(page + "\n", "\n  {word} ", "\n") else word).trim().trim_chars("\""))
    .join(" ")
}

test "what a visitor reads keeps the rules" (allowance: u8, attempts: List<Attempt>) {
  page = book_page(book.merchants, [])
  var visit = Visit.new(book.merchants, Int(allowance)), purse = Int(allowance)
  for attempt in attempts {
    meant = attempt.message.map(piece => piece.reading).join(" ")
    var lines: List<Text> = ["to May", "say {attempt.message.map(piece => piece.typed).join(" ")}"]
    for step in attempt.steps { lines.push(step.line) }
    lines.push("send")

    var quoted: Int? = none, offered = List<Text>(), approved = List<Text>()
    for line in lines {
      speech = type_line(edit visit, line)
      if pence_after(speech, "that comes to ") is some(price) {
        quoted = price
        if line == "yes" { approved = offered }
      } else if speech.contains("Type YES") {
        quoted = none
        offered = words_in(speech, "Message")
        expect not offered.is_empty()
      }

      is_sent = speech.contains("= TELEGRAM =")
      expect is_sent == (line == "send" and quoted is some(price) and price <= purse)
      if not is_sent { continue }

      telegram = words_in(speech, "Message")
      expect decode(telegram, page) == meant
      expect words_in(speech, "Reading").join(" ") == meant and not speech.contains("Left out")
      expect telegram == approved or telegram.join(" ").replace("\"", "") == meant

      bill = (between(speech, "-\n  Handling", "  Total") else panic("no bill")).lines()
      charged =
        bill.sum(item => item.last_bytes(5).trim().trim_suffix("d").to_int() else panic("{item}"))
      expect quoted == charged and pence_after(speech, "Total") == charged
      purse -= charged
      expect purse >= 0 and pence_after(speech, "You have ") == purse
      quoted = none
    }
  }
}

test "a word that's been cut is never read or billed" (message: Pieces, steps: List<(Step, u8)>) {
  var visit = Visit.new(book.merchants, 1000)
  var meant = message.flat_map(piece => piece.reading.words().map(word => copy word))
  _ = type_line(edit visit, "say {message.map(piece => piece.typed).join(" ")}")
  for (step, pick) in steps {
    if step is not :send { _ = type_line(edit visit, step.line) }
    named = copy meant[Int(pick) % meant.size]
    speech = type_line(edit visit, "cut {named}")
    if speech.contains("that comes to") or speech.starts_with("Who is it for?") {
      meant.retain(word => word != named)
    }
  }

  for line in ["to May", "yes"] { _ = type_line(edit visit, line) }
  telegram = type_line(edit visit, "send")
  billed =
    telegram.lines().filter_map(line => (try line.strip_prefix("  Message   ")).words().first())
  expect decode(billed.map(word => copy word), book_page(book.merchants, [])) == meant.join(" ")
  expect words_in(telegram, "Reading") == meant and not telegram.contains("Left out")
}

// A and I are small words when they stand alone.
type Letter = a | i | m
type Initials = List<Letter> where 1 <= it.size <= 3
type InitialsMessage = List<Initials> where 1 <= it.size <= 6
type SmallPurse = Int where 5 <= it <= 15

fn with_points(initials: [Letter]) -> Text {
  initials.map(letter => letter.name).join(".").upper_ascii()
}

test "TRIM and CUT take an abbreviation whole, or leave it whole" (
  purse: SmallPurse,
  message: InitialsMessage,
  cuts: List<Initials>,
) {
  var visit = Visit.new(book.merchants, purse), meant = message.map(word => with_points(word))
  for line in ["to May", "say {meant.join(". ")}.", "trim", "yes"] {
    _ = type_line(edit visit, line)
  }

  for initials in cuts {
    named = with_points(initials)
    speech = type_line(edit visit, "cut {named}.")
    if speech.contains("that comes to") { meant.retain(word => word != named) }
  }

  quote = type_line(edit visit, "quote")
  sent = words_in(quote, "Message")
  left_out = words_in(quote, "Left out")
  expect (sent + left_out).sorted() == meant.sorted()
  expect left_out.all(word => word.size == 1)
}

// Does just what the clerk says, a word at a time, and returns whether a telegram was sent.
fn follow_advice(allowance: Size, take address: List<Text>, take message: List<Text>) -> Bool {
  var visit = Visit.new(book.merchants, allowance)
  _ = type_line(edit visit, "to {address.join(" ")}")
  var line = "say {message.join(" ")}"
  for _ in 0..50 {
    speech = type_line(edit visit, line)
    if speech.contains("= TELEGRAM =") { return true }
    if speech.contains("Type BYE") { return false }

    if speech.contains("Type SEND") {
      line = "send"
    } else if speech.contains("Type YES") {
      line = "yes"
    } else if speech.contains("Type TO") {
      // Not even a message of one word could go to this address.
      expect address.size > 1 and 2 + address.size + 2 > allowance
      _ = address.pop()
      line = "to {address.join(" ")}"
    } else {
      expect 2 + address.size + 2 <= allowance
      if speech.contains("Type BARGAIN") {
        line = "bargain"
      } else if speech.contains("Type TRIM") {
        line = "trim"
      } else {
        expect speech.contains("SAY it in fewer") and message.size > 1
        _ = message.pop()
        line = "say {message.join(" ")}"
      }
    }
  }

  panic("the advice goes round in circles")
}

test "the clerk's advice leads to a telegram whenever the allowance buys one" {
  allowance = each(0..=14)
  address: List<Text> = List.filled(each(1..=4), "MAY")
  message: List<Text> = ["PLEASE", "SEND", "MONEY", "NOW", "DEAR"]
  expect follow_advice(allowance, address, copy message[..each(1..=5)]) == (allowance >= 5)
}

test "the advice leads to a telegram when there are small words too" {
  allowance = each(0..=14)
  message: List<Text> = ["SO", "SEND", "THE", "MONEY", "I", "AM", "POOR"]
  expect follow_advice(allowance, List.filled(each(1, 3), "MAY"), copy message[..each(1..=7)])
    == (allowance >= 5)
}

// The clerk's reply to the last of `lines`, from a new visitor.
fn last_reply(purse: Size, lines: [Text]) -> Text {
  var visit = Visit.new(book.merchants, purse), speech = ""
  for line in lines { speech = type_line(edit visit, line) }
  speech
}

// These words may be sent plainly, in inverted commas or in code, be left out, or be several of
// those.
const cuttable: List<Text> = ["", "come home", "home", "so", "I am", "I", "badger", "unfortunately"]

test "a cut is advised just when trying each word finds one that lowers the price" {
  purse = each(5, 7)
  steps: List<Text> = each(["bargain", "yes", "quote"], ["trim", "yes", "to Aunt May"])
  first = each(cuttable[1..])
  for second in cuttable {
    for third in cuttable {
      message = "{first} {second} {third}"
      var lines: List<Text> = ["to May", "say {message}"]
      for step in steps {
        lines.push(step)
        speech = last_reply(purse, lines)
        if not (speech.contains("CUT") or speech.contains("SAY it")) { continue }
        price = pence_after(speech, "that comes to ") else panic("no quote in {speech}")
        does_cut_help = message.words().any(word => {
          reply = last_reply(purse, lines + ["cut {word}"])
          pence_after(reply, "that comes to ") is some(new_price) and new_price < price
        })

        expect speech.contains("CUT") == does_cut_help
      }
    }
  }
}

// Parts of a message with no figure. Many make phrases, and some have marks of their own.
table Passage | typed: Str {
  arrived     | "Have arrived safely"
  send        | "send"
  more_money  | "more money"
  money       | "money"
  at_once     | "at once"
  come_home   | "Come home."
  worry       | "don't worry,"
  code_words  | "badger dahlia"
  hyphened    | "mother-in-law"
  elided      | "'tis the boys'"
  broken_off  | "pre- and -ish"
  signs       | "c/o & $"
}

type Passages = List<Passage> where 1 <= it.size <= 6

table Gap   | typed: Str {
  space     | " "
  dash      | "--"
  long_dash | "---"
  leading   | " --"
  trailing  | "-- "
}

// All that the clerk says to a visitor who bargains over `message`, and sends it.
fn hear_bargain(message: Str) -> List<Text> {
  var visit = Visit.new(book.merchants, 1_000_000)
  ["to Mum", "say {message}", "bargain", "yes", "send"].map(line => type_line(edit visit, line))
}

fn expect_same_treatment(plain: Str, marked: Str) {
  expect hear_bargain(marked) == hear_bargain(plain)
  for keyword in ["to", "no", "cut", "book"] {
    expect command.parse("{keyword} {marked}") == command.parse("{keyword} {plain}")
  }
}

test "a dash in place of a space changes nothing" (message: Passages, gaps: [Gap; 7]) {
  plain = message.map(passage => passage.typed).join(" ")
  var marked = ""
  for at, word in plain.words().list() {
    if at > 0 { marked.add(gaps[at % gaps.size].typed) }
    marked.add(word)
  }

  expect_same_treatment(plain, marked)
}

// A quotation may open before any word and close after any, so it can cover several, or be nested.
test "single inverted commas around any words change nothing" (
  message: Passages,
  marks: [(Gap, Bool, Bool); 7],
) {
  plain = message.map(passage => passage.typed).join(" ")
  var marked = ""
  for at, word in plain.words().list() {
    (gap, opens, closes) = marks[at % marks.size]
    if at > 0 { marked.add(gap.typed) }
    if opens { marked.add("'") }
    marked.add(word)
    if closes { marked.add("'") }
  }

  expect_same_treatment(plain, marked)
}

// Keys as a tablet types them, and as a plain keyboard does.
table Keypress | curly: Str | straight: Str {
  open_single  | "‘"        | "'"
  close_single | "’"        | "'"
  open_double  | "“"        | "\""
  close_double | "”"        | "\""
  apostrophe   | "'"        | "'"
  letter       | "a"        | "a"
  figure       | "5"        | "5"
  point        | "."        | "."
  hyphen       | "-"        | "-"
  space        | " "        | " "
  accent       | "é"        | "é"
  hash         | "#"        | "#"
}

// The command that a line is read as, or else what the clerk says about it.
fn understand(line: Str) -> Text {
  "{command.parse(line)}" catch mistake { correct(mistake) }
}

fn expect_curls_ignored(keys: [Keypress]) {
  curly = keys.map(key => key.curly).join("")
  straight = keys.map(key => key.straight).join("")
  for start in ["", "to ", "say ", "no ", "cut ", "book ", "send ", "help "] {
    expect understand(start + curly) == understand(start + straight)
  }
}

test "curly marks get the same answer as straight ones" (keys: List<Keypress>) {
  expect_curls_ignored(keys)

  // Most long lines would only be refused.
  expect_curls_ignored(keys.filter(key => key is not :accent | :hash))
}

test "every letter and figure that's typed is in the printed reading" (
  message: List<(List<u8>, Piece)>,
) {
  var typed = "x"
  for (keys, piece) in message {
    typed.add(type_keys(keys, "aZ09 ''--/&$%.,:;!?\"()"))
    typed.add(piece.typed)
  }

  telegram = hear_bargain(typed)[4]
  reading = words_in(telegram, "Reading").join(" ")
  expect letters_and_figures(reading) == letters_and_figures(typed.upper_ascii())
  expect not telegram.contains("Left out")
}
