// Lays out forms, telegrams and bills for a terminal.
import unicode
import unicode/wrapping
import ./tariff { Item }
import ./visit { Receipt }
import ./wire

const page_width = 72
const label_width = 12

pub fn heading(title: Str, rule: Char) -> Text { unicode.center(" {title} ", page_width, rule) }

// A label and its text, which is wrapped between words.
pub fn field(label: Str, text: Str) -> Text {
  "  {label}:".pad_end(label_width) + wrap(text, margin: label_width)
}

pub fn indented(text: Str) -> Text { "  " + wrap(text, margin: 2) }

// The caller fills the margin of the first row.
fn wrap(text: Str, margin: Size) -> Text {
  rows = wrapping.at_spaces(text, F64(page_width - margin), word => F64(word.size))
  rows.join("\n" + " ".repeat(margin))
}

// The words that a trim leaves out, on a new line. If there are none, there's no line.
pub fn left_out_line(words: [Text]) -> Text {
  if words.is_empty() { "" } else { "\n" + field("Left out", words.join(" ")) }
}

pub fn telegram(receipt: Receipt) -> Text {
  """
    {heading("TELEGRAM", '=')}
    {field("To", receipt.address.join(" "))}
    {field("Message", wire.print(receipt.wording))}
    {heading("AS IT IS READ", '-')}
    {field("Reading", receipt.reading.join(" "))}{left_out_line(receipt.left_out)}
    {heading("CHARGES", '-')}
    {receipt.items.map(item => item_line(item)).join("\n")}
    {bill_line("Total", "", "", receipt.total)}
    {"=".repeat(page_width)}
    """
}

fn item_line(item: Item) -> Text {
  count = item.words.with_noun("word", "words")
  match item.charge {
    :handling => bill_line("Handling", "", "", item.pence)
    :address_word(word) => bill_line("Address", word, count, item.pence)
    :message_word(word) => bill_line("Message", word.printed(), count, item.pence)
  }
}

fn bill_line(part: Str, word: Str, count: Str, pence: Int) -> Text {
  "  {part.pad_end(9)} {word.pad_end(22)} {count.pad_end(9)} {"{pence}d".pad_start(5)}"
}

test "a long field is wrapped, and a long word is kept whole" {
  expect field("To", "{"A".repeat(58)} B C") == "  To:       {"A".repeat(58)} B\n            C"
  expect field("To", "A".repeat(100)) == "  To:       {"A".repeat(100)}"
}
