// What a visitor can type. A line is a keyword in any case, and then whatever that keyword needs.

pub type Command = tariff | help | bye

pub type Mistake = unknown_command

pub fn parse(line: Str) -> Command fails Mistake {
  match line.trim().upper_ascii()[..] {
    "TARIFF" => :tariff
    "HELP" | "?" => :help
    "BYE" | "QUIT" => :bye
    else => fail Mistake.unknown_command
  }
}

expect parse(" Help ") == :help
expect parse("helpless") fails :unknown_command
