// Receives datagrams, and replies to each request once what it changed is on disk.
import net
import tasks
import server/rules
import server/saved_state
import /share/wire { Answer, Reply, Request }
import ./courier
import ./learning { StartCount }
import ./state { State, bears_out, database, is_valid, keeps_outbox }

// Beyond this many, datagrams wait in the socket's buffer, and radios repeat any that are dropped.
const max_requests_at_once = 256

data Datagram { sender: net.Peer, bytes: List<u8> }

// Returns when it's canceled, or if the socket fails.
pub fn serve(socket: net.Socket, least_start: StartCount) {
  tasks.workers<Datagram>(
    max_tasks: max_requests_at_once,
    limits: tasks.request_limits,
    () => next_datagram(socket),
    datagram => handle_datagram(socket, datagram, least_start),
  )
}

fn next_datagram(socket: net.Socket) -> tasks.Next<Datagram> {
  var bytes = List<u8>()
  match Udp.receive(socket, edit bytes, wire.max_request_size) {
    :ok(_, sender) => :ok(Datagram { sender, bytes })
    :refused | :timed_out => :not_yet
    :closed | :canceled | :malformed => :done
  }
}

fn handle_datagram(socket: net.Socket, datagram: Datagram, least_start: StartCount) {
  // Each request that can be read goes to the store, just as it was read.
  claim if Request.decode(datagram.bytes) is some(heard) { save_request(heard, least_start) called }
  claim save_request.calls.size <= 1

  // The reply goes to the sender, and has the answer from a change that was saved.
  claim before Udp.reply(_, to, bytes) {
    any save_request(asked, _) returned saved {
      to == datagram.sender
        and bytes == Reply { tag: asked.tag, digest: asked.upload.digest, answer: saved }.encode()
    }
  }

  request = Request.decode(datagram.bytes) else return

  // A change that fails gets no reply. The radio asks again, as it does when a packet is lost.
  answer = save_request(request, least_start) catch e {
    return Log.line("couldn't save a packet from crew {request.upload.crew}: {e}")
  }

  if answer is :received { courier.file_received.wake_all() }
  reply = Reply { tag: request.tag, digest: request.upload.digest, answer }
  _ = Udp.reply(socket, datagram.sender, reply.encode())
}

fn save_request(request: Request, least_start: StartCount) -> Answer {
  claim if succeeds {
    saved_state.Database<State>.change<Answer>(_, _) returned result
  }

  claim saved_state.Database.change.calls.size <= 1

  database.change(rules.no_caller(), (state, tx) => {
    claim State.answer(_, request, tx.now, least_start) returned result
    claim if is_valid(old state) { bears_out(state, old state, request, result) }
    claim if is_valid(old state) { keeps_outbox(state, old state) }

    state.answer(request, tx.now, least_start)
  })
}
