// One word of a telegram's text, as it goes down the wire. A word in inverted commas always means
// itself, even if the phrase book uses it as a code word.
pub data WireWord { text: Text, is_quoted: Bool = false }

pub fn WireWord.printed(self) -> Text {
  if @is_quoted { "\"{@text}\"" } else { @text }
}

pub fn print(wording: [WireWord]) -> Text { wording.map(word => word.printed()).join(" ") }

expect print([WireWord { text: "A" }, WireWord { text: "B", is_quoted: true }]) == `A "B"`
