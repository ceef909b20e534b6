// The command line. Only this module reads and writes files.
import cli
import io
import system
import ./flight_file
import ./light { Light }
import ./player { Player }
import ./space { meters }

// Plans and checks light shows for a fleet of simulated drones.
type Command =
  | trace(flight: cli.File)  // print a flight's place and color on every tick, as CSV

Command is cli.Cli

type BadInput { message: Text }

fn trace_flight(path: Path) {
  flight = flight_file.unpack(io.read(path)) catch flight_file.Damage(damage) {
    fail BadInput { message: "{path}: {damage.message}" }
  }

  var player = Player(flight.start, flight.segments), light = Light(flight)
  io.with_stdout(add => {
    add("tick,x,y,z,color\n")
    for tick in 0..=flight.last_tick() {
      at = player.position()
      add("{tick},{meters(at.x)},{meters(at.y)},{meters(at.z)},{light.color().hex()}\n")
      player.advance()
      light.advance()
    }
  })
}

fn run(command: Command) -> u8 {
  match command {
    :trace(flight) => trace_flight(flight.path())
  }

  0
}

fn main() -> u8 {
  command = cli.read<Command>("lanterns") catch e { return cli.report(e) }
  run(command) catch e {
    match e {
      BadInput(bad) => io.report(2, "lanterns: {system.unquoted_line(bad.message)}")
      io.Error(error) => io.report(2, "lanterns: {system.unquoted_line(error.unquoted())}")
    }
  }
}
