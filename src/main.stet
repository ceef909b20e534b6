// The command line.
import cli
import io
import system
import ./audit { Verdict, audit }
import ./between_ticks { never_collide }
import ./fleet { Fleet }
import ./flight_file
import ./light { Light }
import ./output
import ./planner
import ./player { Player }
import ./report
import ./schedule { Misfit }
import ./show { Show }
import ./show_file
import ./site_view
import ./space { meters }
import ./views { Photographer, Width }
import ./words { Mistake }

// Plans and checks light shows for a fleet of simulated drones.
type Command =
  // plan a show, and write its flights, views and report
  | plan(show: cli.File, folder: cli.File, ViewOptions)
  | check(show: cli.File, folder: cli.File)  // check a folder's flight files against a show
  | trace(flight: cli.File)  // print a flight's place and color on every tick, as CSV

data ViewOptions {
  width: Width = 1280,  // how wide the views are, in pixels
  film: Bool,           // also draw the whole show, as an animated PNG
}

Command is cli.Cli
ViewOptions is cli.Cli

type BadInput { message: Text }

const accepted = 0
const rejected = 1
const failed = 2

// The show is what the parser made of this file's text.
spec fn was_read(show: Show, path: Path) -> Bool {
  any io.read_text(source, _) returned text {
    source == path
      and any show_file.parse(input) returned parsed { input == text and parsed == show }
  }
}

// These very bytes were accepted by an audit against the show in this file. The parser limits the
// speed, so they can't collide between ticks either.
spec fn were_accepted(files: [List<u8>], path: Path) -> Bool {
  any audit(show, audited) returned verdict {
    audited == files
      and was_read(show, path)
      and verdict.is_accepted()
      and never_collide(verdict.performance.flights, show.limits.separation)
  }
}

// Only `plan` saves flights, in the folder that it was given, and once they're accepted for its
// show.
claim before output.save_flights(target, files) {
  any cli.read<Command> returned :plan(show, folder, _) {
    target == folder.path() and were_accepted(files, show.path())
  }
}

// A folder is cleared before it gets flights or a report, and never after its flights are saved.
// The report comes last.
claim before output.clear(_) { output.save_flights never called }

claim before output.save_flights(target, _) {
  output.clear(target) returned _ and output.finish never called
}

claim before output.finish(target, _) { output.clear(target) returned _ }

// A new way to write files has to be listed here, so that it can't get around that rule unnoticed.
claim never uses files except [
  files.read,
  io.make_folders,
  io.lock,
  output.clear,
  output.save_flights,
  output.save_view,
  output.save_site,
  save_film,
  output.finish,
]

// What an exit with 0 tells the user.
spec fn was_carried_out(command: Command) -> Bool {
  match command {
    :plan(show, folder, _) => any output.save_flights(target, files) returned _ {
      target == folder.path() and were_accepted(files, show.path())
    }
    :check(show, folder) => any output.read_flights(source, _) returned files {
      source == folder.path() and were_accepted(files, show.path())
    }
    :trace(_) => true
  }
}

// The text is the report of an audit of these bytes, against the show in this file.
spec fn is_report(text: [u8], files: [List<u8>], path: Path) -> Bool {
  any report.write(show, reported, verdict, _) returned written {
    written.bytes == text
      and reported == files
      and was_read(show, path)
      and any audit(audited_show, audited) returned found {
        audited_show == show and audited == files and found == verdict
      }
  }
}

fn read_show(path: Path) -> Show {
  show_file.parse(io.read_text(path)) catch Mistake(mistake) {
    fail BadInput { message: "{path}:{mistake.line}: {mistake.message}" }
  }
}

fn plan_show(path: Path, folder: Path, options: ViewOptions) -> u8 {
  claim audit.audit.calls.size <= 1
  claim if succeeds {
    any output.finish(target, text) returned _ {
      target == folder
        and io.printed() == text.bytes
        and any audit(_, files) returned _ { is_report(text.bytes, files, path) }
    }
  }

  show = read_show(path)
  io.make_folders(folder)
  _lock = io.lock("{folder}/")
  if io.is_same_file(path, output.report_path(folder)) {
    fail BadInput { message: "{path}: the report would overwrite the show" }
  }

  plan = planner.plan(show)
  files = plan.flights.map(flight_file.pack)
  verdict = audit(show, files) catch misfit { panic("a planned flight is wrong: {misfit.message}") }
  text = report.write(show, files, verdict, plan.summaries)

  output.clear(folder)
  if verdict.is_accepted() { output.save_flights(folder, files) }

  photographer = Photographer(show, options.width)
  save_scene_views(folder, show, verdict, photographer)
  warn_of_points_out_of_view(show, photographer)
  if not show.limits.area.is_open() {
    output.save_site(folder, site_view.draw(verdict, show.limits, options.width))
  }

  if options.film { save_film(folder, verdict, photographer) }

  output.finish(folder, text)
  io.write_stdout(text)
  if verdict.is_accepted() { accepted } else { rejected }
}

// Saves the trails of each transition, and the picture that it leads to.
fn save_scene_views(folder: Path, show: Show, verdict: Verdict, photographer: Photographer) {
  var fleet = Fleet(verdict.performance.flights)
  for index, scene in verdict.performance.scenes {
    faults = verdict.findings.filter(finding => finding.scene == index)
    trails = photographer.trails(edit fleet, scene, faults)
    output.save_view(folder, :trails, index, scene.name, trails)
    if index < show.pictures.size {
      output.save_view(folder, :picture, index, scene.name, photographer.picture(fleet))
    }
  }
}

fn warn_of_points_out_of_view(show: Show, photographer: Photographer) {
  for picture in show.pictures {
    unseen = photographer.points_out_of_view(picture)
    if unseen == 0 { continue }
    points = unseen.with_noun("point", "points")
    io.print_error("lanterns: picture {picture.name} has {points} out of view")
  }
}

fn save_film(folder: Path, verdict: Verdict, photographer: Photographer) {
  io.save_with(output.film_path(folder), add => photographer.film(verdict.performance, add))
}

fn check_show(path: Path, folder: Path) -> u8 {
  claim if succeeds {
    any output.read_flights(source, _) returned files {
      source == folder and io.printed() is some(text) and is_report(text, files, path)
    }
  }

  show = read_show(path)
  _lock = io.lock("{folder}/", shared: true)
  count = output.count_flights(folder)
  if count != show.drones {
    fail BadInput { message: "{folder} has {count} flight files, and the show needs {show.drones}" }
  }

  files = output.read_flights(folder, show.drones)
  verdict = audit(show, files) catch Misfit(misfit) {
    fail BadInput { message: "{output.flight_path(folder, misfit.drone)}: {misfit.message}" }
  }

  io.write_stdout(report.write(show, files, verdict, []))
  if verdict.is_accepted() { accepted } else { rejected }
}

fn trace_flight(path: Path) {
  flight = flight_file.unpack(io.read(path)) catch flight_file.Damage(damage) {
    fail BadInput { message: "{path}: {damage.message}" }
  }

  var player = Player(flight.start, flight.segments), light = Light(flight)
  io.with_stdout(add => {
    add("tick,x,y,z,color\n")
    for tick in 0..=flight.last_tick() {
      at = player.position()
      add("{tick},{meters(at.x)},{meters(at.y)},{meters(at.z)},{light.color().hex()}\n")
      player.advance()
      light.advance()
    }
  })
}

fn run(command: Command) -> u8 {
  claim if succeeds and result == 0 { was_carried_out(command) }

  match command {
    :plan(show, folder, options) => plan_show(show.path(), folder.path(), options)
    :check(show, folder) => check_show(show.path(), folder.path())
    :trace(flight) => {
      trace_flight(flight.path())
      0
    }
  }
}

fn main() -> u8 {
  claim if result == 0 {
    cli.read failed _ or any cli.read<Command> returned command { was_carried_out(command) }
  }

  command = cli.read<Command>("lanterns") catch e { return cli.report(e) }
  run(command) catch e {
    match e {
      BadInput(bad) => io.report(failed, "lanterns: {system.unquoted_line(bad.message)}")
      io.Error(error) => io.report(failed, "lanterns: {system.unquoted_line(error.unquoted())}")
    }
  }
}
