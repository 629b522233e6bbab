// What a visitor can type. A line is a keyword in any case, and then whatever that keyword needs.
import ./words

pub type Command = book(terms: List<Text>) | tariff | help | bye

pub type Mistake = unknown_command | unsendable(Char)

pub fn parse(line: Str) -> Command fails Mistake {
  trimmed = line.trim()
  keyword_size = trimmed.bytes.find_where(byte => byte.is_space()) else trimmed.size
  keyword = trimmed[..keyword_size].upper_ascii()
  rest = trimmed[keyword_size..].trim()
  match keyword[..] {
    "BOOK" => :book(parse_words(rest))
    "TARIFF" if rest.is_empty() => :tariff
    "HELP" | "?" => :help
    "BYE" | "QUIT" if rest.is_empty() => :bye
    else => fail Mistake.unknown_command
  }
}

fn parse_words(text: Str) -> List<Text> fails Mistake {
  words.parse(text) catch e { fail Mistake.unsendable(e.character) }
}

expect parse(" Help ") == :help
expect parse("helpless") fails :unknown_command
expect parse("bye for now") fails :unknown_command
expect parse("book\tsend money") == :book(["SEND", "MONEY"])
expect parse("book £") fails :unsendable('£')
