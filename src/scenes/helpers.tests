// How a scene plays a visitor, and checks the clerk's replies. To start the server, use with_server
// or with_allowance, from main.tests.
import server/scenarios { write_bytes }
import ../model

// Messages that cost more than 24d to send to Aunt May.
pub const dear_dad: Str = "Dear Dad, the museum is great and I have sent a real telegram"
pub const good_luck: Str = "Good luck with your exam tomorrow, we are all thinking of you"
pub const school_trip: Str = "We're on a school trip and the old machines are amazing"

// Sends bytes on the visitor's connection, and returns what arrives within a second.
pub fn exchange(visitor: Str, bytes: [u8]) -> Text {
  write_bytes(visitor, bytes, 1s).bytes().utf8_lossy()
}

pub fn arrive(visitor: Str) {
  expect exchange(visitor, "").contains("THE TELEGRAPH OFFICE")
}

// Types a line, and returns the clerk's reply without the prompt that has to follow it.
pub fn ask(visitor: Str, line: Str) -> Text {
  reply = exchange(visitor, "{line}\r\n")
  (reply.strip_suffix("\r\n\r\n> ") else panic("no prompt after {reply}")).replace("\r\n", "\n")
}

// These two fill in a new visitor's form, and return the quote. The address is one word or three.
pub fn write_to_mum(visitor: Str, message: Str) -> Text { write_to(visitor, "Mum", message) }

pub fn write_to_aunt(visitor: Str, message: Str) -> Text {
  write_to(visitor, "Aunt May, Leeds", message)
}

fn write_to(visitor: Str, address: Str, message: Str) -> Text {
  arrive(visitor)
  _ = ask(visitor, "TO {address}")
  ask(visitor, "SAY {message}")
}

pub fn expect_quote(reply: Str, wording: Str, pence: Int, left_out: Str = "") {
  expect_field(reply, "Message", wording)
  expect_field(reply, "Left out", left_out)
  expect reply.contains("comes to {pence}d,")
}

pub fn expect_offer(reply: Str, wording: Str, pence: Int, left_out: Str = "") {
  expect_field(reply, "Message", wording)
  expect_field(reply, "Left out", left_out)

  // The price comes right after the wording, or after its reading if words are left out.
  last_field = if left_out.is_empty() { "Message" } else { "Reading" }
  shown = model.field(reply, last_field) else panic("no {last_field} in {reply}")
  expect model.flatten(reply).contains("{last_field}: {shown} That would be {pence}d ")
  expect reply.contains("\nThat would be") and not reply.contains("\n\nThat would be")
}

// With no words, the label mustn't be there at all.
fn expect_field(reply: Str, label: Str, words: Str) {
  if words.is_empty() {
    expect not reply.contains(label)
  } else {
    expect model.field(reply, label) == words

    // Words that fit on one line aren't wrapped.
    expect words.size > 60 or reply.contains("{label}:".pad_end(10) + "{words}\n")
  }
}

pub fn expect_no_trim(reply: Str, lowest: Int) {
  expect reply.starts_with("No trim fits, I'm afraid. The lowest price is {lowest}d,")
}

pub fn expect_not_written(reply: Str, word: Str) {
  expect reply == "{word} isn't one of the words that you wrote in your message."
}

pub fn expect_advice_to_reword(reply: Str) {
  expect reply.ends_with("d short, I'm afraid. SAY it in fewer or shorter words.")
  expect not reply.contains("CUT")
}
