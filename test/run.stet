// Runs the built server over real sockets. PROGRAM is its path, and PORT is a free port.
import exec
import net
import settings
import unix

// Reads up to the next prompt.
fn reply(visitor: net.Conn) -> Text {
  var bytes = List<u8>()
  while not bytes.ends_with("\r\n> ") { bytes.extend(visitor.next() else panic("no prompt")) }
  bytes.utf8_lossy()
}

// Has every visitor type the line before any reply is read, and checks each reply.
fn all_ask(visitors: [net.Conn], line: Str, expected: Str) {
  for visitor in visitors { visitor.add("{line}\n".bytes) }
  for visitor in visitors {
    text = reply(visitor)
    if not text.contains(expected) { panic("expected {expected} in {text}") }
  }
}

fn main() {
  program = Env.get("PROGRAM") else panic("PROGRAM isn't set")
  port = settings.port("PORT") else panic("PORT isn't set")
  command = exec.any_program(program, ["--listen", "127.0.0.1:{port}"])
  :started(server) = exec.start(command, exec.Start { output: :pipe, error: :inherit })
    else panic("the server didn't start")
  if Exec.stream(server, :output)?.next() is none { panic("the server didn't start") }

  var visitors = List<net.Conn>()
  for _ in 0..100 { visitors.push(net.connect("127.0.0.1", port)) }
  for visitor in visitors { _ = reply(visitor) }
  all_ask(visitors, "HELP", "leave the counter")

  // On Windows, :term is a kill.
  stopped = exec.stop(server, :term, 10s)
  if stopped is not :exited(0) and Process.system() is not :windows {
    panic("the server didn't stop cleanly")
  }
}
