// Plays whole visits on the server, and has the model in model.tests check every reply.
import server/scenarios
import ../main { with_allowance, with_server }
import ../model { Model }
import ./helpers { arrive, ask }

// Types a command, and has the model check the reply.
fn play(visitor: Str, edit expected: Model, line: Str) { expected.hear(line, ask(visitor, line)) }

// A new visitor, ann, types each of `lines`. Returns the model that checked the replies.
fn play_visit(purse: Int, lines: [Text]) -> Model {
  var expected = Model { purse }
  arrive("ann")
  for line in lines { play("ann", edit expected, line) }
  expected
}

table Address | text: Str {
  short       | "MAY"
  long        | "BADGER SOUTHAMPTON"
  phrase      | "THE SHIP PIER12"
}

// Pieces of a message. Many make phrases that overlap.
table Piece  | text: Str {
  please     | "PLEASE"
  send_money | "SEND MONEY"
  send_more  | "SEND MORE MONEY"
  at_once    | "AT ONCE"
  love       | "LOVE TO ALL"
  code_word  | "BADGER"
  amount     | "$1,000.50"
  long       | "IMMEDIATELY"
  the_money  | "SEND THE MONEY"
  small      | "I AM SO"
}

type Pieces = List<Piece> where 1 <= it.size <= 4

type Action =
  | to(Address)
  | say(Pieces)
  | cut(u8, u8?)
  | bargain
  | trim
  | yes
  | no
  | strike(u8, u8?)
  | quote
  | send

type Actions = List<Action> where it.size <= 6

// A visitor writes a message, bargains, does as they like, and then tries to send it.
type Turn { visitor: Int where 0 <= it <= 1, address: Address?, message: Pieces, actions: Actions }
type Turns = List<Turn> where 1 <= it.size <= 5

fn line_for(action: Action, expected: Model) -> Text {
  // A strike picks from the code words on offer, the words left out, and one that's never either.
  codes = expected.offered_codes() + expected.left_out() + ["ATLAS"]

  // A cut picks from the message, and two words that may be code or part of the address.
  words = expected.message + ["BADGER", "MAY"]
  match action {
    :to(address) => "TO {address.text}"
    :say(pieces) => "SAY {pieces.map(piece => piece.text).join(" ")}"
    :cut(one, none) => "CUT {words[Int(one) % words.size]}"
    :cut(one, some(other)) => "CUT {words[Int(one) % words.size]} {words[Int(other) % words.size]}"
    :bargain => "BARGAIN"
    :trim => "TRIM"
    :yes => "YES"
    :no => "NO"
    :strike(one, none) => "NO {codes[Int(one) % codes.size]}"
    :strike(one, some(other)) =>
      "NO {codes[Int(one) % codes.size]} {codes[Int(other) % codes.size]}"
    :quote => "QUOTE"
    :send => "SEND"
  }
}

test "the server agrees with a plain model of two visits" (turns: Turns) with scenarios {
  with_allowance(30, () => {
    names = ["ann", "bo"]
    var models = List.filled(2, Model { purse: 30 })
    for name in names { arrive(name) }
    for turn in turns {
      var actions = List<Action>()
      if turn.address is some(address) { actions.push(:to(address)) }
      actions += [:say(turn.message), :bargain] + turn.actions + [:send]
      for action in actions {
        line = line_for(action, models[turn.visitor])
        play(names[turn.visitor], edit models[turn.visitor], line)
      }
    }
  })
}

// Generated visits seldom get far into bargaining, so this tries every short way through it. Each
// visit has `opening`, then any three of `commands`, and then `closing`.
fn play_any_three(purse: Int, opening: [Text], commands: [Text], closing: [Text]) {
  first = each(commands)
  with_allowance(purse, () => {
    for second in commands {
      for third in commands {
        _ = play_visit(purse, opening + [first, second, third] + closing)
        scenarios.close("ann")
      }
    }
  })
}

test "the server agrees with the model on any three commands after an offer" with scenarios {
  play_any_three(
    purse: 24,
    opening: ["TO MAY", "SAY PLEASE SEND MORE MONEY AT ONCE LOVE TO ALL", "BARGAIN"],
    commands: [
      "TO MAY LEEDS", "SAY I AM WELL", "BARGAIN", "YES", "NO", "NO FLINT BEACON", "QUOTE", "SEND",
    ],
    closing: ["SEND"],
  )
}

type SmallAllowance = Int where 4 <= it <= 16

// With a full purse the book is nearly always enough, so this starts with a purse that isn't.
test "the server agrees with the model on a visit that starts with TRIM" (
  allowance: SmallAllowance,
  message: Pieces,
  actions: Actions,
) with scenarios {
  with_allowance(allowance, () => {
    text = message.map(piece => piece.text).join(" THE ")
    var expected = play_visit(allowance, ["TO MAY", "SAY SO {text}", "TRIM"])
    for action in actions + [:yes, :send] { play("ann", edit expected, line_for(action, expected)) }
  })
}

test "the server agrees with the model on any three commands after a trim" with scenarios {
  play_any_three(
    purse: 10,
    opening: ["TO MAY LEEDS", "SAY SO SEND THE MONEY AND GO", "TRIM"],
    commands: [
      "TO MAY", "TO A B C D", "SAY I AM SO WELL", "BARGAIN", "TRIM", "YES", "NO", "NO SO", "NO THE",
      "NO BADGER", "SEND",
    ],
    closing: ["QUOTE", "SEND"],
  )
}

// With 15d, the trim is BADGER "BADGER" I GO JACKDAW.
const tangled_trim: List<Text> = ["TO GO", "SAY SEND THE MONEY BADGER I I GO I AM", "TRIM"]

test "a trim may leave a word out, send it plainly and send it in code" with scenarios {
  with_allowance(15, () => {
    expect play_visit(15, tangled_trim).left_out() == ["THE", "I"]
  })
}

test "the server agrees with the model on any three commands around a cut" with scenarios {
  is_approved = each(true, false)
  play_any_three(
    purse: 15,
    opening: if is_approved { tangled_trim + ["YES"] } else { tangled_trim },
    commands: [
      "CUT THE",
      "CUT GO THE",
      "CUT BADGER",
      "CUT I",
      "CUT MONEY",
      "CUT SEND MONEY BADGER I GO AM",
      "BARGAIN",
      "TRIM",
      "YES",
    ],
    closing: ["QUOTE", "SEND"],
  )
}

test "the clerk's advice is right a penny either side of the price" with scenarios {
  allowance = each(4..=8)
  with_allowance(allowance, () => {
    // It's 7d as it's written, and 5d in code.
    _ = play_visit(allowance, ["TO MAY", "SAY SEND MONEY", "SEND", "BARGAIN", "YES", "SEND"])
  })
}

test "a line that isn't a request leaves the form, the offer and the purse alone" with scenarios {
  asides: List<Text> = [
    "hlep",
    "send money",
    "yes please",
    "bargain hard",
    "trim it",
    "cut",
    "cut ...",
    "cut money é",
    "to",
    "to José",
    "say ...",
    "say café",
    "no é",
    "no ?",
    "no ...",
    "say {"x".repeat(1997)}",
    "help",
    "tariff",
    "book money",
  ]
  with_server(() => {
    var expected = Model { purse: 24 }
    arrive("ann")
    for line in ["TO MAY", "SAY SEND MONEY AT ONCE", "BARGAIN", "NO BARLEY", "YES", "SEND"] {
      play("ann", edit expected, line)
      for aside in asides {
        _ = ask("ann", aside)
        play("ann", edit expected, "QUOTE")
      }
    }

    expect expected.purse == 17
  })
}
