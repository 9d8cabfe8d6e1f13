// parity-server --listen HOST:PORT --out FOLDER [--data FOLDER] [--least-start SLICES]
//
// A UDP server that receives survey files from weak radios. README.md describes its protocol.
import cli
import error
import io
import net
import serving
import tasks
import server/saved_state
import server/saved_state_disk
import server/store
import /share/block { Block }
import ./courier
import ./learning { StartCount }
import ./state { State, database }
import ./talk

// Each block that the server accepts came with its own checksum. It makes checksums only for files
// that were already waiting in old data.
claim never uses Block.seal except [state.move_old_files]

// Only its delivery takes a file out of the outbox.
claim never uses State.mark_delivered except [courier.deliver]

// Once the server is up, the saved state changes only with a request or a delivery. Each says what
// it does to the outbox.
claim never uses saved_state.Database.change except [
  talk.save_request,
  courier.mark_delivered,
  state.move_old_files,
]

// Every reply is one that the claims on handle_datagram cover.
claim never uses Udp.reply except [talk.handle_datagram]

// Apart from the store, only a delivery writes a file, and nothing removes one.
claim never uses files except [
  courier.deliver,
  io.make_folders,
  saved_state.Store,
  store.DiskReads,
  saved_state_disk.open_in,
  saved_state.Database.attend,
]

data Options {
  listen: net.Address,  // where the radios' packets arrive
  out: cli.File,        // the folder that finished files are delivered to
  data: cli.File?,      // the folder for the server's own state (data by default)

  // the fewest slices that a crew should start a block with
  least_start: StartCount = 9,
}

Options is cli.Cli { least_start as "--least-start SLICES" }

fn serve_until_stopped(address: net.Address, out: Path, least_start: StartCount) {
  io.make_folders(out)
  socket = net.listen_udp(address.host, address.port)
  Console.line("listening on {address}")
  was_told_to_stop = tasks.cancel_when(
    () => {
      talk.serve(socket, least_start)
      tasks.is_canceled()
    },
    () => tasks.cancel_when(() => { _ = Signal.wait_for_term() }, () => courier.run(out)),
  )
  if not was_told_to_stop { fail error.other("the socket failed") }
}

// The exit code is 2 for a bad option, 3 if the data is in use, 4 if it's damaged, and 1 for any
// other failure.
pub fn main() {
  options = cli.read<Options>("parity-server")
  data: Path = options.data?.path() else "data"
  out = options.out.path()
  _serving = serving.begin()
  with saved_state.Store = saved_state_disk.open_in(database, data) {
    database.upkeep().run(() => {
      state.move_old_files()
      serve_until_stopped(options.listen, out, options.least_start)
    })
  }
}
