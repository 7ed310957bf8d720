// Handles one connection. A write gets its reply only once it's on disk, and a read sees only
// what's on disk.
import error
import net
import server/listener
import server/rules
import ./access { Caller, Keyring }
import ./booking
import ./filling
import ./protocol { Request }
import ./rejection { Rejection }
import ./state { database }

const max_line_size = 4_096

pub const options: listener.Options = listener.Options {
  idle_timeout: 15m,  // A call stays open, and silent, through the longest break.
  request_read_timeout: 30s,
  shutdown_timeout: 4s,
  files_per_connection: 0,
}

pub fn handle_connection(edit connection: listener.Connection, keyring: Keyring) {
  caller = sign_in(edit connection, keyring) else return connection.send("ERR denied\n")
  connection.send("OK\n")
  loop {
    connection.mark_idle()  // A shutdown doesn't wait for a connection that is between requests.
    line = connection.read_line(max_line_size)
    reply = respond(edit connection, caller, protocol.parse(line)) catch e {
      match e {
        // The client may be speaking another protocol, so its later lines mustn't run as commands.
        Rejection(:unknown) => return connection.send("ERR unknown\n")
        Rejection(reason) => "ERR {reason.name}"
        error.Error(failure) => {
          Log.line("can't save a change: {failure}")
          "ERR down"
        }
        listener.EndReason(reason) => fail reason
      }
    }

    connection.send("{reply}\n")
    connection.flush()  // A lineup mustn't wait for the requests that are queued behind it.
  }
}

fn sign_in(edit connection: listener.Connection, keyring: Keyring) -> Caller? {
  connection.mark_idle()
  line = connection.read_line(max_line_size)
  keyring.identify(connection.socket, try protocol.parse_sign_in(line))
}

fn respond(edit connection: listener.Connection, caller: Caller, request: Request) -> Text {
  match request {
    :set_campaign(name, terms) => {
      caller.check_operator()
      database.change(rules.no_caller(), (state, _) => state.set_campaign(name, terms))
      "OK"
    }
    :status(name) => {
      caller.check_operator()
      "OK {protocol.counts(database.state().campaign(name))}"
    }
    :remove_campaign(name) => {
      caller.check_operator()
      database.change(rules.no_caller(), (state, _) => state.remove_campaign(name))
      "OK"
    }
    :list_campaigns(after) => {
      caller.check_operator()
      protocol.campaign_listing(database.state().campaigns_after(after))
    }
    :list_breaks(after) => protocol.break_listing(database.state().breaks_after(caller, after))
    :fill_break(slot, deadline) => match filling.fill(
      edit connection,
      caller.player_name(),
      slot,
      deadline,
    ) {
      :booked(it) => protocol.booked(it.id, it.lineup)
      :filler => protocol.filler_only(slot.seconds)
      :rejected(reason) => fail reason
    }
    :end_break(id, played_ms) => {
      settlement = booking.end(caller, id, played_ms)
      "OK shown={settlement.shown} released={settlement.released}"
    }
  }
}

pub fn send_goodbye(socket: net.Conn, reason: listener.EndReason) {
  match reason {
    :full => _ = Net.write(socket, "ERR busy\n")
    :too_long => _ = Net.write(socket, "ERR long\n")
    :draining | :idle | :stopped(_) | :closed | :aborted => {}
  }
}
