// What a visitor can type. A line is a keyword in any case, and then whatever that keyword needs.
import ./visit { Request }
import ./words

pub type Command = request(Request) | book(terms: List<Text>) | tariff | help | bye

pub type Mistake = unknown_command | no_address | no_message | unsendable(Char)

pub fn parse(line: Str) -> Command fails Mistake {
  // Paying, approving or turning a whole offer down takes that word on a line by itself.
  claim if succeeds and result is :request(:send) { line.trim().upper_ascii() == "SEND" }
  claim if succeeds and result is :request(:approve) { line.trim().upper_ascii() == "YES" }
  claim if succeeds and result is :request(:reject) { line.trim().upper_ascii() == "NO" }

  // A strike with no word would have the clerk bargain again.
  claim if succeeds and result is :request(:decline(named)) { named.size > 0 }

  // A cut with no word would end the offer.
  claim if succeeds and result is :request(:cut(named)) { named.size > 0 }

  trimmed = line.trim()
  keyword_size = trimmed.bytes.find_where(byte => byte.is_space()) else trimmed.size
  keyword = trimmed[..keyword_size].upper_ascii()
  rest = trimmed[keyword_size..].trim()
  match keyword[..] {
    "TO" => :request(:address(parse_some_words(rest, :no_address)))
    "SAY" => :request(:message(parse_some_words(rest, :no_message)))
    "CUT" => :request(:cut(parse_some_words(rest, :unknown_command)))
    "QUOTE" if rest.is_empty() => :request(:quote)
    "BARGAIN" if rest.is_empty() => :request(:bargain)
    "TRIM" if rest.is_empty() => :request(:trim)
    "YES" if rest.is_empty() => :request(:approve)
    "NO" if rest.is_empty() => :request(:reject)
    // Someone who types "no ?" is unsure, and mustn't lose the offer or their strikes.
    "NO" => :request(:decline(parse_some_words(rest, :unknown_command)))
    // Someone who types "send money" is writing a message, and mustn't be charged for the last one.
    "SEND" if rest.is_empty() => :request(:send)
    "BOOK" => :book(parse_words(rest))
    "TARIFF" if rest.is_empty() => :tariff
    "HELP" | "?" => :help
    "BYE" | "QUIT" if rest.is_empty() => :bye
    else => fail Mistake.unknown_command
  }
}

fn parse_words(text: Str) -> List<Text> fails Mistake {
  words.parse(text) catch e { fail Mistake.unsendable(e.character) }
}

fn parse_some_words(text: Str, if_empty: Mistake) -> List<Text> fails Mistake {
  found = parse_words(text)
  if found.is_empty() { fail if_empty }
  found
}

expect parse("to May, Leeds") == :request(:address(["MAY", "LEEDS"]))
expect parse(each("no", " No \t")) == :request(:reject)
expect parse(each("no!", "no ?", "no ...", "no -", "no -- ''", `no ("")`)) fails :unknown_command
expect parse("no badger, amber") == :request(:decline(["BADGER", "AMBER"]))
expect parse("yes badger") fails :unknown_command
expect parse(" Trim ") == :request(:trim)
expect parse("trim it") fails :unknown_command
expect parse("cut 'night', lunch--after") == :request(:cut(["NIGHT", "LUNCH", "AFTER"]))
expect parse(each("cut", "CUT ...", "cut -- ''")) fails :unknown_command
expect parse("to") fails :no_address
expect parse("say ...") fails :no_message
expect parse("send money") fails :unknown_command
expect parse(" Help ") == :help
expect parse("helpless") fails :unknown_command
expect parse("bye for now") fails :unknown_command
expect parse("book\tsend money") == :book(["SEND", "MONEY"])
expect parse("book £") fails :unsendable('£')
