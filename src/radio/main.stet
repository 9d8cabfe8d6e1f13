// radio --to HOST:PORT --crew NUMBER [--noise CHANCE] [--graded] [--fades CHANCE] FILE
//
// Uploads a file as a crew's radio does, through a simulated forest. It's for trying the server.
import cli
import error
import io
import random
import settings
import /share/forest { Chance, Noise }
import /share/survey { Survey }
import /share/transfer { Transfer }
import /share/wire { CrewId }
import ./channel { Channel }
import ./link { Link }

// Uploads a survey file as a crew's radio does.
data Options {
  file: cli.File,
  to: settings.Peer,    // where the server listens
  crew: CrewId,         // the crew's number
  noise: Noise = 0.0,   // the chance that each bit is flipped, in both directions
  graded: Bool,         // play the gateway too, and say how clearly each bit was heard
  fades: Chance = 0.0,  // the chance that a packet's parity is lost in a fade
  seed: Int = 1,        // chooses which bits are flipped
  wait: Duration = 1s,  // how long to wait for each reply
}

Options is cli.Cli { file as "FILE" }

fn read_survey(file: cli.File) -> Survey {
  (whole, last_part) = file.text().cut_last('/')
  name = survey.Name.of(last_part else whole) else fail error.other("that name isn't allowed")
  Survey { name, contents: io.read(file.path(), max_bytes: survey.max_size) }
}

fn main() {
  options = cli.read<Options>("radio")
  file = read_survey(options.file)
  :ok(socket) = Udp.connect(options.to.host, options.to.port)
    else fail error.other("the server can't be reached")

  channel = Channel {
    noise: options.noise,
    rng: random.new(options.seed),
    form: if options.graded { :graded } else { :plain },
    fades: options.fades,
  }

  var radio = Link { socket, wait: options.wait, channel }
  report = radio.upload(Transfer(options.crew, file))
  Console.print("{file.name} was received: {report.summary()}")
}
