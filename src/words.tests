test "words come back in capitals, without the punctuation between them" {
  expect parse("  Arrived\tsafely.Don't worry -- (really)! ")
    == ["ARRIVED", "SAFELY", "DON'T", "WORRY", "REALLY"]
  expect parse("c/o Smith & Co., Stoke-on-Trent") == ["C/O", "SMITH", "&", "CO", "STOKE-ON-TRENT"]
  expect parse("\"badger\"") == ["BADGER"]
  expect parse(each("", " ", "?!", "... -")).is_empty()
}

test "a number keeps its meaning" {
  expect parse("$3.50, 1,000 at 10:30.") == ["$3.50", "1,000", "AT", "10:30"]
  expect parse(".5 $.5 -.5 (.5) -5") == [".5", "$.5", "-.5", ".5", "-5"]
  expect parse("No.5 wait...5") == ["NO", "5", "WAIT", "5"]
}

test "a point that begins a number is kept after any mark that can't end a sentence" {
  expect parse(`".5" '.5' "'.5'"`) == [".5", "'.5'", "'.5'"]
  expect parse("dose:.5 1,.5;.25") == ["DOSE", ".5", "1", ".5", ".25"]
  expect parse("1/.5 .5&.25") == ["1/.5", ".5&.25"]
}

test "a full stop doesn't become the point of the number after it" {
  expect parse(`"stop".5 (stop).5 "5".5`) == ["STOP", "5", "STOP", "5", "5", "5"]
  expect parse("the boys'.5 at 50%.5 what?.5")
    == ["THE", "BOYS'", "5", "AT", "50%", "5", "WHAT", "5"]
}

test "a character that can't be sent is refused, and not dropped" {
  expect parse("Dear José") fails Unsendable { character: 'é' }
  expect parse("\u{1b}[2J") fails Unsendable { character: '\u{1b}' }
}

test "no letter or figure is lost, and words read back as themselves" (keys: List<u8>) {
  keyboard = "aZ09 '-/&$%.,:;!?\"()"
  var typed = ""
  for key in keys { typed.push(keyboard[Int(key) % keyboard.size]) }

  words = parse(typed)
  expect words.all(word => not word.is_empty() and not word.has('"') and not word.has(' '))
  expect letters_and_figures(words.join("")) == letters_and_figures(typed.upper_ascii())
  expect parse(words.join(" ")) == words
}

fn letters_and_figures(text: Str) -> List<u8> {
  text.bytes.filter(byte => byte.is_letter() or byte.is_digit())
}
