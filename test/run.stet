// Runs the built server over real sockets. PROGRAM is its path, and PORT is a free port.
//
// Each part starts a server of its own, with the allowance that it needs, and 100 new visitors who
// all type at once. Most of the long lines are at or near 2,000 bytes, the longest allowed.
import exec
import net
import settings
import unix

const crowd_size = 100

fn main() {
  longest_form()
  overlapping_phrases()
  dashes_and_inverted_commas()
  longest_trim()
  longest_cuts()
  abbreviations_and_curly_marks()
  code_that_no_cut_can_help()
}

// The address and the message each have as many words as will fit on a line.
fn longest_form() {
  plain = price(address_words: 999, message_words: 998)
  coded = price(address_words: 999, message_words: 997)  // I AM has a code word.
  telegrams = 3
  with_visitors(coded * telegrams, visitors => {
    for remaining in reverse 0..telegrams {
      all_ask(visitors, "TO {"a ".repeat(998)}a", "What's the message?")
      all_ask(visitors, "SAY I am{" a".repeat(996)}", "comes to {plain}d")
      all_ask(visitors, "SAY I am{" a".repeat(996)}a", "won't fit on the form")
      all_ask(visitors, "BARGAIN", "{coded}d in place of {plain}d")
      all_ask(visitors, "YES", "comes to {coded}d")
      all_ask(visitors, "SEND", "You have {coded * remaining}d left")
    }
  })
}

// The six words take two code words, or three words without BEACON.
fn overlapping_phrases() {
  copies = 64
  plain = price(address_words: 1, message_words: 6 * copies)
  with_visitors(plain, visitors => {
    all_ask(visitors, "TO May", "What's the message?")
    all_ask(visitors, "SAY{" please send more money at once".repeat(copies)}", "comes to {plain}d")
    all_ask(visitors, "BARGAIN", "{price(1, 2 * copies)}d in place of {plain}d")
    all_ask(visitors, "NO BEACON", "{price(1, 3 * copies)}d in place of {plain}d")
  })
}

// DAHLIA stands for each AT ONCE.
fn dashes_and_inverted_commas() {
  phrases = 181
  words = 2 * phrases + 1
  allowance = price(address_words: 999, message_words: words)
  with_visitors(allowance, visitors => {
    all_ask(visitors, "TO May", "What's the message?")
    all_ask(visitors, "SAY {"'at once'--".repeat(phrases)}'now'", "comes to {price(1, words)}d")
    all_ask(visitors, "TO {"a--".repeat(665)}a'", "comes to {price(666, words)}d")
    all_ask(visitors, "BARGAIN", "{price(666, phrases + 1)}d in place of {price(666, words)}d")
    all_ask(visitors, "NO {"'-".repeat(998)}?", "I beg your pardon?")
    all_ask(visitors, "BOOK {"'".repeat(995)}money{"-".repeat(995)}", "BELFRY")
    all_ask(visitors, "NO {"'dahlia'--".repeat(199)}dahlia-", "can save you nothing more")
    all_ask(visitors, "TO {"a ".repeat(998)}a", "comes to {allowance}d")
    all_ask(visitors, "SEND", "You have 0d left")
  })
}

// These are the most words that can be trimmed. Any may go, and many make phrases.
fn longest_trim() {
  address = 256  // This many words is arbitrary, and the allowance follows it.
  allowance = price(address, message_words: 10)
  with_visitors(allowance, visitors => {
    all_ask(visitors, "TO {"a ".repeat(address)}", "What's the message?")
    all_ask(visitors, "SAY{" I we am have are".repeat(20)}", "comes to {price(address, 100)}d")
    all_ask(visitors, "TRIM", "{allowance}d in place of {price(address, 100)}d")

    // A word that's kept stays in all of its 20 places.
    all_ask(visitors, "NO we", "The lowest price is {price(address, 20)}d")
    all_ask(visitors, "NO{" am".repeat(666)}", "The lowest price is {price(address, 20)}d")
    all_ask(visitors, "YES", "Left out: ")

    // This address leaves room for only five words.
    longer = address + 10
    all_ask(visitors, "TO {"a ".repeat(longer)}", "Type TRIM")
    all_ask(visitors, "TRIM", "{allowance}d in place of {price(longer, 100)}d")
    all_ask(visitors, "SAY{" a".repeat(998)}", "comes to {price(longer, 998)}d")
    all_ask(visitors, "TRIM", "more than 100 words")
  })
}

// Cuts a word that's last in the message, and then nearly all the rest, which leaves JACKDAW.
fn longest_cuts() {
  allowance = price(address_words: 1, message_words: 1)
  with_visitors(allowance, visitors => {
    all_ask(visitors, "TO May", "What's the message?")
    all_ask(visitors, "SAY I am{" a".repeat(995)} b", "comes to {price(1, 998)}d")
    all_ask(visitors, "BARGAIN", "{price(1, 997)}d in place of {price(1, 998)}d")
    all_ask(visitors, "YES", "CUT a word out")
    all_ask(visitors, "CUT{" b".repeat(997)} c", "C isn't one of the words")
    all_ask(visitors, "CUT{" b".repeat(997)} i", "I is part of JACKDAW")
    all_ask(visitors, "CUT{" b".repeat(994)} a i am", "no word to send")
    all_ask(visitors, "CUT{" b".repeat(998)}", "comes to {price(1, 996)}d")
    all_ask(visitors, "CUT{" a".repeat(998)}", "comes to {allowance}d")
    all_ask(visitors, "SEND", "You have 0d left")
  })
}

fn abbreviations_and_curly_marks() {
  with_visitors(price(address_words: 1, message_words: 1), visitors => {
    all_ask(visitors, "TO May", "What's the message?")

    // This is one word of 1,995 characters, so it counts as 200.
    all_ask(visitors, "SAY {"a.".repeat(998)}", "comes to {price(1, 200)}d")
    all_ask(visitors, "BARGAIN", "fewer or shorter words")
    all_ask(visitors, "SAY{" ‘a.m.’".repeat(181)} “", "comes to {price(1, 181)}d")
    all_ask(visitors, "CUT{" a.m".repeat(499)}", "no word to send")
    all_ask(visitors, "BOOK {"“".repeat(662)}don’t", "FERRET")
  })
}

// The visitor is short, and every word is inside an approved code word.
fn code_that_no_cut_can_help() {
  phrases = 399
  plain = price(address_words: 1, message_words: 2 * phrases)
  with_visitors(price(address_words: 1, message_words: 1), visitors => {
    all_ask(visitors, "TO May", "What's the message?")
    all_ask(visitors, "SAY{" I am".repeat(phrases)}", "comes to {plain}d")
    all_ask(visitors, "BARGAIN", "{price(1, phrases)}d in place of {plain}d")
    all_ask(visitors, "YES", "fewer or shorter words")
  })
}

// The tariff that README.md gives.
fn price(address_words: Int, message_words: Int) -> Int { 2 + address_words + 2 * message_words }

// Starts a server, plays `scene` with a crowd that has been greeted, and stops it while they're
// there.
fn with_visitors<E>(allowance: Int, scene: fn([net.Conn]) fails E) {
  program = Env.get("PROGRAM") else panic("PROGRAM isn't set")
  port = settings.port("PORT") else panic("PORT isn't set")
  command =
    exec.any_program(program, ["--listen", "127.0.0.1:{port}", "--allowance", "{allowance}"])
  :started(server) = exec.start(command, exec.Start { output: :pipe, error: :inherit })
    else panic("the server didn't start")
  if Exec.stream(server, :output)?.next() is none { panic("the server didn't start") }

  var visitors = List<net.Conn>()
  for _ in 0..crowd_size { visitors.push(net.connect("127.0.0.1", port)) }
  for visitor in visitors { _ = reply(visitor) }
  scene(visitors)

  // On Windows, :term is a kill.
  stopped = exec.stop(server, :term, 10s)
  if stopped is not :exited(0) and Process.system() is not :windows {
    panic("the server didn't stop cleanly")
  }
}

// Has every visitor type the line before any reply is read, and checks each reply.
fn all_ask(visitors: [net.Conn], line: Str, expected: Str) {
  for visitor in visitors { visitor.add("{line}\n".bytes) }
  for visitor in visitors {
    text = reply(visitor)
    if not text.contains(expected) { panic("expected {expected} in {text}") }
  }
}

// Reads up to the next prompt.
fn reply(visitor: net.Conn) -> Text {
  var bytes = List<u8>()
  while not bytes.ends_with("\r\n> ") { bytes.extend(visitor.next() else panic("no prompt")) }
  bytes.utf8_lossy()
}
