// Helpers for tests that generate what somebody types.

// Each drawn byte picks one of the keys on `keyboard`. A key that's listed twice is twice as
// likely.
pub fn type_keys(drawn: [u8], keyboard: Str) -> Text {
  var typed = ""
  for byte in drawn { typed.push(keyboard[Int(byte) % keyboard.size]) }
  typed
}

pub fn letters_and_figures(text: Str) -> List<u8> {
  text.bytes.filter(byte => byte is 'A'..='Z' | 'a'..='z' | '0'..='9')
}
