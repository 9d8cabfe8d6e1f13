// A radio's side of the protocol, which is to send whatever the server last asked for.
import error
import net
import tasks
import /share/transfer { Transfer }
import /share/wire { Answer, CrewId, Reply, Request }
import ./channel { Channel }
import ./progress { Progress }
import ./report { Report }

// `wait` is how long the radio waits for each reply.
pub data Link { socket: net.Socket, wait: Duration, channel: Channel }

pub fn Link.upload(edit self, sent: Transfer) -> Report {
  // Every tag that it sends, and so every reply that it acts on, is marked as its own crew's.
  claim before Link.exchange(_, asked) { asked.tag / 256 == sent.key.crew % 256 }
  claim never uses Udp except [Link.exchange]

  // It reports success only after a reply with that mark has said that the file has arrived.
  claim if succeeds {
    any Reply.decode(_) returned some(reply) {
      reply.tag / 256 == sent.key.crew % 256
        and reply.digest == sent.key.digest
        and reply.answer is :received
    }
  }

  // The first request has no parity, so it asks what to send.
  var request = Request { tag: first_tag(sent.key.crew), upload: sent.key }
  var progress = Progress.new(), report = Report.new()
  while not progress.has_stopped() {
    invariant request.upload == sent.key and request.tag / 256 == sent.key.crew % 256

    answer = @exchange(request)
    report.count(request)
    progress.note(answer, @channel.lost_block)

    request.tag = next_tag(request.tag)
    request.parity = match answer {
      // If only the reply was lost, the parity needn't be sent again. So ask first.
      none => none
      some(:send(number, run)) => sent.parity(number, run)
        else fail error.other("the server asked for a block that the file doesn't have")
      some(:received) => return report
      some(:refused(refusal)) => fail error.other("the server refused: {refusal.message}")
    }
  }

  fail error.other("nothing is getting through, so try again later to resume")
}

// A reply doesn't name its crew, and radios may hear each other's. So a tag's first byte is the
// crew's, and its second counts the requests.
fn first_tag(crew: CrewId) -> u16 { crew % 256 * 256 }

fn next_tag(tag: u16) -> u16 { tag / 256 * 256 + (tag % 256 + 1) % 256 }

// Returns none if no reply to this request could be read in time.
pub fn Link.exchange(edit self, request: Request) -> Answer? {
  claim if result is some(answer) {
    any Reply.decode(_) returned some(reply) {
      reply.tag == request.tag and reply.digest == request.upload.digest and reply.answer == answer
    }
  }

  datagram = @channel.carry_request(request)
  _ = Udp.write(@socket, datagram)
  tasks.limit_waits(@wait, () => {
    loop {
      var bytes = List<u8>()
      match Udp.receive(@socket, edit bytes, wire.max_request_size) {
        :ok(_, _) => {}
        :refused => continue  // The server may be restarting.
        :timed_out | :closed | :canceled | :malformed => return none
      }

      reply = Reply.decode(@channel.carry_reply(bytes)) else continue
      if reply.tag == request.tag and reply.digest == request.upload.digest { return reply.answer }
    }
  })
}
