// breaks --listen HOST:PORT [--data DIR]
//
// Fills the advertising breaks of a live stream. README.md describes the protocol.
// OPERATORS and PLAYERS hold the tokens, as name:token pairs with commas between them.
import cli
import cores
import net
import system
import tasks
import server/listener
import server/saved_state
import ./access { Keyring }
import ./answering
import ./batches
import ./books { Books }
import ./desk { Desk, Tickets }
import ./filling
import ./state { database }
import ./supervisor
import ./talk

// No break is opened but by the function that checks its lineup against its call.
claim never uses Books.open_break except [answering.answer_to]

// Nor is anything saved but a page of the log, or a fold. The last of these changes nothing.
claim never uses saved_state.Database.change except [Books.save, Books.fold, Books.check_fresh]

// Nor is an order answered but by the function that saves its batch, or as unserved.
claim never uses Desk.post except [batches.finish, Desk.drop_batch]

const max_cores = 256  // This is the most that the runtime starts.

data Options is cli.Cli {
  listen: net.Address,  // where clients connect
  data: cli.File?,      // the folder that holds the campaigns and their counts (data by default)
}

fn run_listener(address: net.Address, keyring: Keyring) {
  has_listened = listener.serve(
    address.host,
    address.port,
    talk.options,
    port => Console.line("listening on {address.line_with_port(port)}"),
    connection => talk.handle_connection(edit connection, keyring),
    talk.send_goodbye,
  )
  if not has_listened { tasks.quit(1) }
}

// The listener and the clerk each have a core, so that no search can make a call miss its deadline.
fn run_cores(address: net.Address, keyring: Keyring) {
  cores.each(cores.count().clamp(3, max_cores), core => {
    if core == 1 { return supervisor.run() }
    if core > 1 { return filling.run_workers() }
    _ = desk.stage_changed.wait_until(forever, () => Desk.stage() is not :first_load)
    run_listener(address, keyring)
    Desk.stop()
  })
}

// The exit code is 2 for a bad setting, 3 if the data is in use, 4 if it's damaged, and 1 for any
// other failure.
fn main() {
  system.private_file_modes()  // so that this machine's other users can't read what it saves
  options = cli.read<Options>("breaks")
  keyring = access.read_keyring()
  data: Path = options.data?.path() else "data"

  // A fold has to be one change, however much it writes.
  saving = saved_state.Options { max_change_bytes: system.no_limit }
  with saved_state.Store = database.open_in(data, saving), Desk = Tickets() {
    database.upkeep().run(() => run_cores(options.listen, keyring))
  }
}
