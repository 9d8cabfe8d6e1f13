// A radio's side of the protocol, which is to send whatever the server last asked for.
import error
import net
import random
import tasks
import /share/forest { Chance, Noise }
import /share/transfer { Transfer }
import /share/weights { Form }
import /share/wire { Answer, CrewId, Reply, Request }

// The radio gives up after this many requests in a row that get it no further.
const max_stalls = 60

pub data Link {
  socket: net.Socket,
  noise: Noise,
  rng: random.Rng,
  wait: Duration,
  form: Form = :plain,  // how the gateway passes requests on
  fades: Chance = 0.0,  // the chance that a packet's parity is lost
}

pub type Report { packets: Int = 0, slices: Int = 0, starts: List<Int> = [], block: u16? = none }

pub fn Link.upload(edit self, sent: Transfer) -> Report {
  // Every tag that it sends, and so every reply that it acts on, is marked as its own crew's.
  claim before Link.exchange(_, asked, _) { asked.tag / 256 == sent.key.crew % 256 }
  claim never uses Udp except [Link.exchange]

  // It reports success only after a reply with that mark has said that the file has arrived.
  claim if succeeds {
    any Reply.decode(_) returned some(reply) {
      reply.tag / 256 == sent.key.crew % 256
        and reply.digest == sent.key.digest
        and reply.answer is :received
    }
  }

  var request = Request { tag: tag_for(sent.key.crew, 0), upload: sent.key }, report = Report {}
  var latest: Answer? = none, stalls = 0, was_parity_lost = false
  while stalls < max_stalls {
    invariant request.upload == sent.key and request.tag / 256 == sent.key.crew % 256

    report.count(request)

    // With no fades nothing is drawn, so a seed flips the bits that it always has.
    if request.parity is not none { was_parity_lost = @fades > 0.0 and @rng.chance(@fades) }
    answer = @exchange(request, was_parity_lost)

    // The server asks for new slices after a fade, though the block is no nearer to decoding.
    is_in_fade = was_parity_lost and answer is some(:send(number, _)) and number == report.block
    stalls = if answer is none or answer == latest or is_in_fade { stalls + 1 } else { 0 }
    latest = answer else latest

    request.tag = tag_for(sent.key.crew, report.packets)
    request.parity = match answer {
      // If only the reply was lost, the parity needn't be sent again. So ask first.
      none => none
      some(:send(number, run)) => sent.parity(number, run)
        else fail error.other("the server asked for a block that the file doesn't have")
      some(:received) => return report
      some(:refused(refusal)) => fail error.other("the server refused: {refusal.message}")
    }
  }

  fail error.other("nothing is getting through, so try again later to resume")
}

// A reply doesn't name its crew, and radios may hear each other's. So the tag has a byte for that.
fn tag_for(crew: CrewId, earlier_requests: Int) -> u16 {
  crew % 256 * 256 + u8.wrap(earlier_requests)
}

// Returns none if no reply to this request could be read in time.
pub fn Link.exchange(edit self, request: Request, loses_parity: Bool = false) -> Answer? {
  claim if result is some(answer) {
    any Reply.decode(_) returned some(reply) {
      reply.tag == request.tag and reply.digest == request.upload.digest and reply.answer == answer
    }
  }

  datagram = @as_heard(request, loses_parity)
  _ = Udp.write(@socket, datagram)
  tasks.limit_waits(@wait, () => {
    loop {
      var bytes = List<u8>()
      match Udp.receive(@socket, edit bytes, wire.max_request_size) {
        :ok(_, _) => {}
        :refused => continue  // The server may be restarting.
        :timed_out | :closed | :canceled | :malformed => return none
      }

      reply = Reply.decode(forest.garble(bytes, @noise, edit @rng)) else continue
      if reply.tag == request.tag and reply.digest == request.upload.digest { return reply.answer }
    }
  })
}

// Returns the datagram that reaches the server.
fn Link.as_heard(edit self, request: Request, loses_parity: Bool) -> List<u8> {
  var heard = match @form {
    :plain => forest.garble(request.encode(), @noise, edit @rng)
    :graded => forest.garble_and_grade(request.encode(), @noise, edit @rng)
  }

  if loses_parity and request.parity is some(parity) {
    lost = forest.fade(parity.slices.bits.size, @form, edit @rng)
    heard.truncate(heard.size - lost.size)
    heard.append(lost)
  }

  heard
}

fn Report.count(edit self, request: Request) {
  @packets += 1
  parity = request.parity else return
  @slices += parity.slices.run.count
  if @block != parity.block { @starts.push(parity.slices.run.count) }
  @block = parity.block
}

pub fn Report.summary(self) -> Text {
  [first, ..] = @starts else return "the server already had it"
  blocks = @starts.size.with_noun("block", "blocks")
  starts = "starting with {first} at first and {@starts[@starts.size - 1]} by the end"
  "{blocks} in {@packets} packets and {@slices} slices, {starts}"
}
