// The packets that radios and the server exchange, one to a datagram. README.md has their layout.
import cursor
import ./block { Slices }
import ./checksum
import ./code { Run, SliceCount, SliceNumber }
import ./viterbi
import ./votes { Votes }
import ./weights { Form }

const version: u8 = 1
const header_size = 19
const reply_size = 15

pub const max_request_size =
  Form.graded.width * (protected_size(header_size) + block.encoded_size(code.slice_count))

pub type CrewId = u16
pub type BlockCount = u16 where it >= 1

// Names one file of one crew. It depends only on the file, so a radio that starts again resumes.
// `block_count` is how many blocks the radio sends, padding and all.
pub data UploadKey { crew: CrewId, digest: u64, block_count: BlockCount }
pub UploadKey is Ordered

pub data Parity { block: u16, slices: Slices }

// A request with no parity only asks what to send, which is how an upload begins or resumes. The
// reply repeats the tag, so that a radio can tell it from a late reply to an earlier request.
pub data Request { tag: u16, upload: UploadKey, parity: Parity? = none }

// An answer says what the server wants now, so it's safe to repeat any request.
pub type Answer = send(block: u16, run: Run) | received | refused(Refusal)

pub table Refusal | number: u8 | message: Str {
  too_large       | 2          | "the file is too large"
  bad_file        | 3          | "the file's name isn't allowed, or it's packed wrongly"
  damaged         | 4          | "the blocks didn't match the file's digest, so it has to be sent again"
  no_room         | 5          | "too many uploads are unfinished, so try again later"
}

pub data Reply { tag: u16, digest: u64, answer: Answer }

// If the parity is graded then so is the header, with the greatest weight.
pub fn Request.encode(self) -> List<u8> {
  var header: List<u8> = [version]
  header.put_be16(@tag)
  header.put_be16(@upload.crew)
  header.put_be64(@upload.digest)
  header.put_be16(@upload.block_count)
  parity = @parity else return protect(header + [0, 0, 0, 0])
  put_run(edit header, parity.block, parity.slices.run)
  match parity.slices.form {
    :plain => protect(header) + parity.slices.bits
    :graded => weights.grade(protect(header), _ => weights.max_weight) + parity.slices.bits
  }
}

// Returns none if the datagram isn't a request, or is too damaged to say whose it is.
pub fn Request.decode(datagram: [u8]) -> Request? {
  form = try Form.all.first_where(form => is_request_size(form, datagram.size))
  header_end = form.width * protected_size(header_size)
  header = try recover(form, datagram[..header_end], header_size)
  read_request(header, form, datagram[header_end..]) catch cursor.Error(_) {
    panic("a header has all of its fields")
  }
}

// A header and whole slices come to different sizes in each form, and nothing else tells them
// apart.
fn is_request_size(form: Form, size: Size) -> Bool {
  body_size = size - form.width * protected_size(header_size)
  body_size >= 0 and body_size % (form.width * block.encoded_size(1)) == 0
}

claim every size: Size {
  not (is_request_size(:plain, size) and is_request_size(:graded, size))
}

fn read_request(header: [u8], form: Form, body: [u8]) -> Request? {
  var fields = cursor.new(header)
  if fields.u8() != version { return none }
  tag = fields.be16()
  crew = fields.be16()
  digest = fields.be64()
  block_count = try BlockCount.of(fields.be16())
  upload = UploadKey { crew, digest, block_count }
  if body.is_empty() and fields.rest == [0, 0, 0, 0] { return Request { tag, upload } }

  (number, run) = try read_run(edit fields)
  if number >= block_count or body.size != form.width * block.encoded_size(run.count) {
    return none
  }

  slices = Slices { run, form, bits: copy body }
  Request { tag, upload, parity: Parity { block: number, slices } }
}

pub fn Reply.encode(self) -> List<u8> {
  // A request for slices goes out with the block and the slices that the answer names.
  claim if @answer is :send(number, run) {
    any protect(message) returned sent {
      sent == result
        and message.size == 15
        and message[10..] == [0] + big_endian_bytes(number, 2) + [u8(run.first), u8(run.count)]
    }
  }

  var bytes = List<u8>()
  bytes.put_be16(@tag)
  bytes.put_be64(@digest)
  match @answer {
    :send(number, run) => {
      bytes.push(0)
      put_run(edit bytes, number, run)
    }
    :received => bytes.extend([1, 0, 0, 0, 0])
    :refused(refusal) => bytes.extend([refusal.number, 0, 0, 0, 0])
  }

  protect(bytes)
}

pub fn Reply.decode(datagram: [u8]) -> Reply? {
  bytes = try recover(:plain, datagram, reply_size)
  read_reply(bytes) catch cursor.Error(_) { panic("a reply has all of its fields") }
}

fn read_reply(bytes: [u8]) -> Reply? {
  var fields = cursor.new(bytes)
  tag = fields.be16()
  digest = fields.be64()
  kind = fields.u8()
  answer: Answer = match kind {
    0 => {
      (number, run) = try read_run(edit fields)
      :send(number, run)
    }
    1 => :received
    else => :refused(try Refusal.all.first_where(refusal => refusal.number == kind))
  }

  Reply { tag, digest, answer }
}

fn put_run(edit bytes: List<u8>, block_number: u16, run: Run) {
  bytes.put_be16(block_number)
  bytes.extend([u8(run.first), u8(run.count)])
}

fn read_run(edit fields: cursor.Cursor) -> (u16, Run)? {
  block_number = fields.be16()
  first = try SliceNumber.of(fields.u8())
  count = try SliceCount.of(fields.u8())
  (block_number, Run { first, count })
}

// Headers and replies cross the forest too, and a damaged one can't be kept for later, since it
// doesn't say whose it is. So they're sent with all of their parity.
fn protect(message: [u8]) -> List<u8> { code.encode(checksum.append(message), code.every_slice) }

fn protected_size(size: Size) -> Size { code.encoded_size(size + checksum.size, code.slice_count) }

// Returns the message of `size` bytes that was given to `protect`.
fn recover(form: Form, packet: [u8], size: Size) -> List<u8>? {
  if packet.size != form.width * protected_size(size) { return none }
  var votes = Votes.new(size + checksum.size)
  votes.add(code.every_slice, form, packet)
  sealed = viterbi.decode(votes)
  if checksum.passes(sealed) { copy sealed[..size] } else { none }
}
