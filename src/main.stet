// The race committee's server, which queues finish blips for sighters and scores the race.
import cli
import net
import system
import tasks
import server/listener
import server/saved_state
import ./access { Keyring }
import ./desk { Desk }
import ./log
import ./race { database }
import ./requests
import ./retiming
import ./talk
import ./units { Time }

// Nothing is saved except by these four. Only `save_verdict` can give a verdict, only
// `save_retiming` change a blip's time, and only `save_move` an entered boat's class, as the others
// are proved not to.
claim never uses saved_state.Database.change except [
  race.save,
  race.save_verdict,
  race.save_retiming,
  race.save_move,
]

// **Verdicts.** Whatever the request, a blip is confirmed, rejected or skipped only once a seat has
// been found to hold it, and hasn't let go. `respond` claims that it's the asker's own seat.
claim before race.save_verdict(id, verdict) inside requests.respond {
  verdict is :pending
    or (desk.Seat.is_holding(id: id) returned true and desk.release_session never called)
}

// **Retiming.** There's one way to retime a blip: `respond` calls `retime`, which pauses the blip
// and saves its new time. `respond` claims that it does so only for an officer's `RETIME`.
claim never uses retiming.retime except [requests.respond]
claim never uses race.save_retiming except [retiming.retime]

// Nothing else begins or ends a pause.
claim never uses Desk.pause except [retiming.retime]
claim never uses Desk.resume except [retiming.retime]

// **Classes.** Only a request can move a boat. `respond` claims that it's an officer's `MOVE`.
claim never uses race.save_move except [requests.respond]

// **The tie margin.** No request can change it.
claim never uses race.Race.settle_margin except [settle_margin]

// A hold begins and ends only through the holder's own seat.
claim never uses Desk.hand_out except [desk.Seat.wait_for_group]
claim never uses Desk.release except [desk.release_session]

data Options is cli.Cli {
  listen: net.Address,   // where clients connect
  data: cli.File?,       // the folder that holds this race (data by default)
  tie_margin_ms: Time?,  // blips this close go to one sighter (the race's own, or 1000, by default)
}

fn settle_margin(asked: Time?) {
  race.save(draft => draft.settle_margin(asked))
  log.margin_in_use(database.state().margin())
}

fn run_listener(address: net.Address, keyring: Keyring) {
  has_listened = listener.serve(
    address.host,
    address.port,
    talk.options,
    port => Console.line("listening on {address.line_with_port(port)}"),
    connection => talk.handle_connection(edit connection, keyring),
    talk.send_goodbye,
  )
  if not has_listened { tasks.quit(1) }
}

fn main() {
  system.private_file_modes()  // so that this machine's other users can't read what it saves
  options = cli.read<Options>("sighting-queue")
  keyring = Keyring.from_env()
  folder: Path = options.data?.path() else "data"
  with saved_state.Store = database.open_in(folder, saved_state.Options {}) {
    settle_margin(options.tie_margin_ms)
    with Desk = desk.new() {
      database.upkeep().run(() => run_listener(options.listen, keyring))
    }
  }
}
