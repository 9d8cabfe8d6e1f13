// The server against a plain model.
import random
import server/scenarios
import /share/block { Slices }
import /share/checksum
import /share/code { Run }
import /share/forest
import /share/survey { Survey }
import /share/viterbi
import /share/votes { Votes }
import /share/weights { Weight }
import /share/wire { CrewId, Parity }
import ./helpers { Sample, lose_power_and_restart, plot, with_server }

with scenarios

// What a server would know of an upload if it kept every packet, and decoded from them afresh.
data Model { wanted_block: u16 = 0, packets: List<Parity> = [] }

fn Model.hear(edit self, parity: Parity) {
  if parity.block != @wanted_block { return }
  @packets.push(parity)
  var votes = Votes.new(383)
  for packet in @packets {
    heard = packet.slices
    if packet.block == @wanted_block { votes.add(heard.run, heard.form, heard.bits) }
  }

  if checksum.passes(viterbi.decode(votes)) { @wanted_block += 1 }
}

// Two of these share a crew, and two share a file.
table Sender | crew: CrewId | file_name: Str {
  first      | 7            | "plot.csv"
  same_crew  | 7            | "ridge.csv"
  same_file  | 8            | "plot.csv"
}

fn Sender.sample(self) -> Sample { Sample(@crew, Survey { ..plot.file, name: @file_name }) }

// A packet is graded if it has a heaviest weight.
data Packet { sender: Sender, is_last_block: Bool, run: Run, is_noisy: Bool, heaviest: Weight? }
type Step = ask(Sender) | send(Packet) | lose_power
type Steps = List<Step> where it.size <= 24

fn Packet.as_heard(self, edit rng: random.Rng) -> Parity {
  var parity = @sender.sample().transfer.parity(if @is_last_block { 1 } else { 0 }, @run)
    else panic("each file has two blocks")
  if @is_noisy {
    parity.slices.bits = forest.garble(parity.slices.bits, 0.06, edit rng)
  }

  if @heaviest is some(heaviest) {
    bits = weights.grade(parity.slices.bits, _ => u8(rng.between(0, heaviest)))
    parity.slices = Slices { run: @run, form: :graded, bits }
  }

  parity
}

fn Model.compare(edit self, sender: Sender, parity: Parity?) {
  answer = sender.sample().request(parity)
  if parity is some(heard) { @hear(heard) }
  if @wanted_block == 2 {
    expect answer == :received
  } else {
    expect answer is some(:send(number, _)) and number == @wanted_block
  }
}

test "uploads that are mixed with each other and with power failures agree with the model" (
  steps: Steps,
) {
  with_server(() => {
    var models = Sender.all.map(_ => Model {}), rng = random.new(1)
    for step in steps {
      match step {
        :ask(sender) => models[Int(sender)].compare(sender, none)
        :send(packet) =>
          models[Int(packet.sender)].compare(packet.sender, packet.as_heard(edit rng))
        :lose_power => lose_power_and_restart()
      }
    }

    // Whatever came before, every file can still be finished.
    for sender in Sender.all {
      expect sender.sample().is_delivered() == (models[Int(sender)].wanted_block == 2)
      expect sender.sample().upload() == :received
      expect sender.sample().is_delivered()
    }
  })
}
