// Handles one connection. A write gets its reply only once it's on disk, and a read sees only
// what's on disk.
import net
import server/listener
import ./access { Caller, Keyring }
import ./filling
import ./protocol { Request }
import ./rejection { Rejection }

const max_line_size = 4_096

pub const options: listener.Options = listener.Options {
  idle_timeout: 15m,  // A call stays open, and silent, through the longest break.
  request_read_timeout: 30s,
  shutdown_timeout: protocol.max_deadline + 1s,  // A call that's waiting still gets its answer.
  files_per_connection: 0,
}

pub fn handle_connection(edit connection: listener.Connection, keyring: Keyring) {
  caller = sign_in(edit connection, keyring) else return connection.send("ERR denied\n")
  connection.send("OK\n")
  loop {
    connection.mark_idle()  // A shutdown doesn't wait for a connection that is between requests.
    line = connection.read_line(max_line_size)
    reply = respond(edit connection, caller, protocol.parse(line)) catch e {
      match e {
        // The client may be speaking another protocol, so its later lines mustn't run as commands.
        Rejection(:unknown) => return connection.send("ERR unknown\n")
        Rejection(reason) => "ERR {reason.name}"
        listener.EndReason(reason) => fail reason
      }
    }

    connection.send("{reply}\n")
    connection.flush()  // A lineup mustn't wait for the requests that are queued behind it.
  }
}

fn sign_in(edit connection: listener.Connection, keyring: Keyring) -> Caller? {
  connection.mark_idle()
  line = connection.read_line(max_line_size)
  keyring.identify(connection.socket, try protocol.parse_sign_in(line))
}

fn respond(edit connection: listener.Connection, caller: Caller, take request: Request) -> Text {
  match take request {
    :fill_break(slot, deadline) => {
      seconds = slot.seconds
      answer = filling.fill(edit connection, caller.player_name(), slot, deadline)
      answer.into_reply() else protocol.filler_only(seconds)
    }
    :command(command) => filling.run(caller, command).into_reply() else "ERR down"
  }
}

pub fn send_goodbye(socket: net.Conn, reason: listener.EndReason) {
  match reason {
    :full => _ = Net.write(socket, "ERR busy\n")
    :too_long => _ = Net.write(socket, "ERR long\n")
    :draining | :idle | :stopped(_) | :closed | :aborted => {}
  }
}
