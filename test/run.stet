// Runs the built server over real sockets. PROGRAM is its path, and PORT is a free port.
import exec
import net
import settings
import unix

// Reads up to the next prompt.
fn reply(visitor: net.Conn) -> Text {
  var bytes = List<u8>()
  while not bytes.ends_with("\r\n> ") { bytes.extend(visitor.next() else panic("no prompt")) }
  bytes.utf8_lossy()
}

// Has every visitor type the line before any reply is read, and checks each reply.
fn all_ask(visitors: [net.Conn], line: Str, expected: Str) {
  for visitor in visitors { visitor.add("{line}\n".bytes) }
  for visitor in visitors {
    text = reply(visitor)
    if not text.contains(expected) { panic("expected {expected} in {text}") }
  }
}

fn main() {
  program = Env.get("PROGRAM") else panic("PROGRAM isn't set")
  port = settings.port("PORT") else panic("PORT isn't set")
  command = exec.any_program(program, ["--listen", "127.0.0.1:{port}", "--allowance", "5000"])
  :started(server) = exec.start(command, exec.Start { output: :pipe, error: :inherit })
    else panic("the server didn't start")
  if Exec.stream(server, :output)?.next() is none { panic("the server didn't start") }

  var visitors = List<net.Conn>()
  for _ in 0..100 { visitors.push(net.connect("127.0.0.1", port)) }
  for visitor in visitors { _ = reply(visitor) }

  // These lines are 2,000 bytes, the longest allowed, and have as many words as will fit.
  all_ask(visitors, "TO {"a ".repeat(998)}a", "What's the message?")
  all_ask(visitors, "SAY I am{" a".repeat(996)}", "comes to 2997d")
  all_ask(visitors, "SAY I am{" a".repeat(996)}a", "won't fit on the form")
  all_ask(visitors, "BARGAIN", "2995d in place of 2997d")
  all_ask(visitors, "YES", "comes to 2995d")
  all_ask(visitors, "SEND", "You have 2005d left")

  // Phrases overlap all the way along this one.
  all_ask(visitors, "TO May", "What's the message?")
  all_ask(visitors, "SAY{" please send more money at once".repeat(64)}", "comes to 771d")
  all_ask(visitors, "BARGAIN", "259d in place of 771d")
  all_ask(visitors, "NO BEACON", "387d in place of 771d")

  // These are 2,000 bytes too, and full of dashes and inverted commas.
  all_ask(visitors, "SAY {"'at once'--".repeat(181)}'now'", "comes to 729d")
  all_ask(visitors, "TO {"a--".repeat(665)}a'", "comes to 1394d")
  all_ask(visitors, "BARGAIN", "1032d in place of 1394d")
  all_ask(visitors, "NO {"'-".repeat(998)}?", "I beg your pardon?")
  all_ask(visitors, "BOOK {"'".repeat(995)}money{"-".repeat(995)}", "BELFRY")
  all_ask(visitors, "NO {"'dahlia'--".repeat(199)}dahlia-", "can save you nothing more")

  // Once the purse is low, these 100 words need a trim. Any may go, and many make phrases.
  all_ask(visitors, "TO {"a ".repeat(998)}a", "comes to 1727d")
  all_ask(visitors, "SEND", "You have 278d left")
  all_ask(visitors, "TO {"a ".repeat(256)}", "What's the message?")
  all_ask(visitors, "SAY{" I we am have are".repeat(20)}", "comes to 458d")
  all_ask(visitors, "TRIM", "278d in place of 458d")
  all_ask(visitors, "NO we", "The lowest price is 298d")
  all_ask(visitors, "NO{" am".repeat(666)}", "The lowest price is 298d")
  all_ask(visitors, "YES", "Left out: ")
  all_ask(visitors, "TO {"a ".repeat(266)}", "Type TRIM")
  all_ask(visitors, "TRIM", "278d in place of 468d")
  all_ask(visitors, "SAY{" a".repeat(998)}", "comes to 2264d")
  all_ask(visitors, "TRIM", "more than 100 words")

  // The longest cuts, of a word that's last in the message and then of nearly all the rest.
  all_ask(visitors, "SAY I am{" a".repeat(995)} b", "comes to 2264d")
  all_ask(visitors, "BARGAIN", "2262d in place of 2264d")
  all_ask(visitors, "YES", "CUT a word out")
  all_ask(visitors, "CUT{" b".repeat(997)} c", "C isn't one of the words")
  all_ask(visitors, "CUT{" b".repeat(997)} i", "I is part of JACKDAW")
  all_ask(visitors, "CUT{" b".repeat(994)} a i am", "no word to send")
  all_ask(visitors, "CUT{" b".repeat(998)}", "comes to 2260d")
  all_ask(visitors, "CUT{" a".repeat(998)}", "comes to 270d")
  all_ask(visitors, "SEND", "You have 8d left")

  // The longest abbreviation, the most curly marks, and the most words that no cut could help with.
  all_ask(visitors, "TO May", "What's the message?")
  all_ask(visitors, "SAY {"a.".repeat(998)}", "comes to 403d")
  all_ask(visitors, "BARGAIN", "fewer or shorter words")
  all_ask(visitors, "SAY{" ‘a.m.’".repeat(181)} “", "comes to 365d")
  all_ask(visitors, "CUT{" a.m".repeat(499)}", "no word to send")
  all_ask(visitors, "BOOK {"“".repeat(662)}don’t", "FERRET")
  all_ask(visitors, "SAY{" I am".repeat(399)}", "comes to 1599d")
  all_ask(visitors, "BARGAIN", "801d in place of 1599d")
  all_ask(visitors, "YES", "fewer or shorter words")

  // On Windows, :term is a kill.
  stopped = exec.stop(server, :term, 10s)
  if stopped is not :exited(0) and Process.system() is not :windows {
    panic("the server didn't stop cleanly")
  }
}
