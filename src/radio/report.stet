// What an upload cost, for the radio to print.
import /share/wire { Request }

pub type Report { packets: Int = 0, slices: Int = 0, starts: List<Int> = [], block: u16? = none }

pub fn Report.new() -> Report { Report {} }

pub fn Report.count(edit self, request: Request) {
  @packets += 1
  parity = request.parity else return
  @slices += parity.slices.run.count
  if @block != parity.block { @starts.push(parity.slices.run.count) }
  @block = parity.block
}

pub fn Report.summary(self) -> Text {
  [first, ..] = @starts else return "the server already had it"
  blocks = @starts.size.with_noun("block", "blocks")
  starts = "starting with {first} at first and {@starts[@starts.size - 1]} by the end"
  "{blocks} in {@packets} packets and {@slices} slices, {starts}"
}
