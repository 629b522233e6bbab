// Everything that the clerk says. Lines end in LF here, and talk.stet turns that into CR LF.
import ./command { Mistake }

pub const greeting: Str = """
  ================  THE TELEGRAPH OFFICE  ================
  Good day! Type HELP to hear what I can do.
  """

pub const help: Str = """
  HELP           hear this again
  BYE            leave the counter
  """

pub const farewell: Str = "Good day to you. Next, please!"
pub const too_long: Str = "That won't fit on the form. Something shorter, please."
pub const too_busy: Str = "Every window is busy. Please call again shortly."
pub const too_quiet: Str = "It seems that you've gone. Next, please!"
pub const closing: Str = "The office is closing. Good day to you."

pub fn correct(mistake: Mistake) -> Text {
  match mistake {
    :unknown_command => "I beg your pardon? Type HELP to hear what I can do."
  }
}
