// Starting and stopping. The other scenes are in scenes/, by subject.
import server/scenarios { checkpoint, send_sigterm }
import ./scenes/helpers { with_server }

with scenarios

test "the server stops promptly when it's told to" {
  with_server(() => {
    since = checkpoint()
    send_sigterm()
    expect since.exit_codes() == [0] and checkpoint().at - since.at < 1000
  })
}
