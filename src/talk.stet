// Handles one connection: it reads each line, and sends the clerk's reply and a prompt.
import net
import tasks
import server/listener
import ./book
import ./clerk
import ./command
import ./visit { Visit }

const max_line_size = 2000

pub const options: listener.Options = listener.Options {
  idle_timeout: 10m,        // Visitors stop to think, and to read the exhibit's labels.
  evict_when_full: :never,  // They may do that before they type anything, and in a crowd.
  shutdown_timeout: 4s,
  files_per_connection: 0,
  memory_per_connection: 1 << 20,  // The longest form takes about 250 KB, and its bill takes more.
  limits: tasks.Limits { cpu: :per_slice(10s), memory: 4 << 20 },
}

pub fn handle_connection(edit connection: listener.Connection, allowance: Size) {
  // A connection gets one allowance.
  claim Visit.new.calls.size <= 1
  claim before Visit.new(_, purse) { purse == allowance }

  // The clerk only acts on the last line that it read as a command, just as it was typed.
  claim before command.parse(line) {
    last listener.Connection.read_line returned bytes and line == bytes.utf8_lossy()
  }

  claim before Visit.answer(_, request) {
    last command.parse returned :request(typed) and typed == request
  }

  // It makes no more requests than it has read lines.
  claim before Visit.answer(_, _) {
    Visit.answer.calls.size < listener.Connection.read_line.calls.size
  }

  var visit = Visit.new(book.merchants, allowance)
  say(edit connection, clerk.greeting(allowance))
  loop {
    connection.send("\r\n> ")
    connection.mark_idle()  // A shutdown doesn't wait for a connection that is between requests.
    bytes = connection.read_line(max_line_size) catch :too_long {
      connection.skip_line()
      say(edit connection, clerk.too_long)
      continue
    }

    line = bytes.utf8_lossy()
    if line.is_blank() { continue }

    // People make slips, so a line that isn't a command doesn't end the visit. The listener itself
    // turns browsers away.
    typed = command.parse(line) catch mistake {
      say(edit connection, clerk.correct(mistake))
      continue
    }

    match typed {
      :request(request) => {
        reply = visit.answer(request)
        say(edit connection, clerk.announce(reply, visit))
      }
      :book(terms) => say(edit connection, clerk.book_page(visit.book, terms))
      :tariff => say(edit connection, clerk.tariff_card())
      :help => say(edit connection, clerk.help)
      :bye => return say(edit connection, clerk.farewell)
    }
  }
}

fn say(edit connection: listener.Connection, speech: Str) { connection.send(for_terminal(speech)) }

fn for_terminal(speech: Str) -> Text { "{speech}\n".replace("\n", "\r\n") }

// The listener calls this whenever a connection ends, unless handle_connection returned normally.
pub fn send_goodbye(socket: net.Conn, reason: listener.EndReason) {
  speech = match reason {
    :full => clerk.too_busy
    :idle => clerk.too_quiet
    :draining => clerk.closing
    :too_long | :stopped(_) | :closed | :aborted => return
  }

  _ = Net.write(socket, for_terminal("\n{speech}"))
}
