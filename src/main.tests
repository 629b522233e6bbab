// A scene runs the real main on a simulated network and clock. Those here are about connections,
// starting and stopping. Those for each command are in scenes/, with their helpers.
import tasks
import server/scenarios { checkpoint, send_sigterm, wait, write_bytes }
import ./scenes/helpers { arrive, ask, exchange, expect_quote, write_to_mum }

// Each visitor has the usual 24d.
pub fn with_server(scenario: fn()) {
  scenarios.run(main, settings: ["--listen", "127.0.0.1:8090"], scenario)
}

pub fn with_allowance(pence: Int, scenario: fn()) {
  scenarios.run(main, settings: ["--listen", "127.0.0.1:8090", "--allowance", "{pence}"], scenario)
}

test "visitors who type at once each have their own form and purse" with scenarios {
  with_server(() => {
    replies = simulate(only: [], () => tasks.map_index(3, i => {
      exchange("visitor-{i}", "to desk {i}\nsay {"hi ".repeat(i + 1)}\nsend\nsend\n")
    }))

    for i, reply in replies {
      expect reply.count("TELEGRAM") == 1 and reply.count("To:       DESK {i}") == 2
      expect reply.contains("You have {18 - 2 * i}d left.")
    }
  })
}

test "a visitor has ten minutes to think" with scenarios {
  with_server(() => {
    arrive("ann")
    wait(9m)
    expect exchange("ann", "") == ""
    wait(1m)
    expect exchange("ann", "") == "\r\nIt seems that you've gone. Next, please!\r\n"
  })
}

test "a line that looks like a browser's only closes the connection if it's the first"
    with scenarios {
  with_server(() => {
    expect_quote(write_to_mum("ann", "see HTTP/1.1"), "SEE HTTP/1.1", 9)

    arrive("bo")
    reply = write_bytes("bo", "SAY see HTTP/1.1\r\n", 1s)
    expect reply.bytes().is_empty() and reply.is_closed()
  })
}

// Runs the counter as main does, but with few enough windows to fill.
fn with_two_windows(scenario: fn()) {
  scenarios.run(() => {
    has_listened = listener.serve(
      "127.0.0.1",
      scenarios.port,
      listener.Options { ..talk.options, max_connections: 2 },
      _ => {},
      connection => talk.handle_connection(edit connection, 24),
      talk.send_goodbye,
    )
    if has_listened { 0 } else { 1 }
  }, scenario)
}

fn be_turned_away(visitor: Str) {
  reply = write_bytes(visitor, "", 10s)
  expect reply.bytes() == "\r\nEvery window is busy. Please call again shortly.\r\n"
  scenarios.close(visitor)
}

test "a visitor who's reading the greeting keeps their window in a crowd" with scenarios {
  with_two_windows(() => {
    arrive("ann")
    arrive("bo")
    _ = ask("bo", "to May")
    wait(6s)
    be_turned_away("cy")
    expect ask("ann", "to May").starts_with("What's the message?")
  })
}

test "a window is kept until its visitor leaves or has had ten minutes" with scenarios {
  lines_typed = each(0..=3)
  does_leave = each(true, false)
  with_two_windows(() => {
    for visitor in ["ann", "bo"] {
      arrive(visitor)
      for line in ["to May", "say send money", "bargain"][..lines_typed] { _ = ask(visitor, line) }
    }

    for pause in [0s, 10s, 9m] {
      wait(pause)
      be_turned_away("cy")
      expect exchange("ann", "") == "" and exchange("bo", "") == ""
    }

    if does_leave { _ = exchange("ann", "bye\n") } else { wait(1m) }
    wait(5s)
    arrive("cy")
  })
}

test "a second server on the same port says why it can't start" with scenarios {
  with_server(() => {
    second = scenarios.run_command("--listen 127.0.0.1:8090")
    expect second.exit_code == 1 and second.stdout == ""
    expect second.stderr.contains("the address is already in use")
    arrive("ann")
  })
}

test "a bad option stops the server from starting" with scenarios {
  arguments = each("", "--listen nowhere", "--listen 127.0.0.1:8090 --allowance -1")
  scenarios.run(main, autostart: false, () => {
    expect scenarios.run_command(arguments).exit_code == 2
  })
}

test "a shutdown doesn't wait for an idle visitor" with scenarios {
  with_server(() => {
    arrive("ann")
    since = checkpoint()
    send_sigterm()
    expect since.exit_codes() == [0]
    expect checkpoint().at - since.at < 3000
    expect exchange("ann", "") == "\r\nThe office is closing. Good day to you.\r\n"
  })
}
