// The folder that a plan is written to.
import io
import ./flight { max_drones }
import ./png { Image }
import ./show { is_picture_name }

const flight_suffix = ".flight"
const drone_digits = 4
const scene_digits = 2

pub fn report_path(folder: Path) -> Path { "{folder}/report.txt" }

pub fn film_path(folder: Path) -> Path { "{folder}/views/film.png" }

fn site_path(folder: Path) -> Path { "{folder}/views/site.png" }

pub fn flight_path(folder: Path, drone: Int) -> Path {
  "{folder}/flights/drone-{drone.zero_pad(drone_digits)}{flight_suffix}"
}

// Reads a number from a file's name, if it's spelled just as a plan would spell it.
fn read_number(text: Str, digits: Size) -> Int? {
  number = try text.to_int()
  if number >= 1 and number.zero_pad(digits) == text { number } else { none }
}

fn is_flight(name: Str) -> Bool {
  stem = name.strip_suffix(flight_suffix) else return false
  number = stem.strip_prefix("drone-") else return false
  read_number(number, drone_digits) is some(drone) and drone <= max_drones
}

// Views are named like picture-03-heart.png, by their kind and their scene.
pub type View = picture | trails

fn is_view(name: Str) -> Bool {
  stem = name.strip_suffix(".png") else return false
  (kind, some(rest)) = stem.cut('-') else return false
  (number, some(picture)) = rest.cut('-') else return false
  View.from_name(kind) is not none
    and read_number(number, scene_digits) is not none
    and is_picture_name(picture)
}

fn names_in(folder: Path) -> List<Text> {
  io.list_names(folder) catch io.Error { reason: :missing, .. } { [] }
}

// Removes what an earlier plan wrote, so that its flights can't be taken for this one's. Any other
// files are left alone.
pub fn clear(folder: Path) {
  io.remove(report_path(folder))
  io.remove(film_path(folder), durable: false)
  io.remove(site_path(folder), durable: false)
  for name in names_in("{folder}/flights") {
    if is_flight(name) { io.remove("{folder}/flights/{name}", durable: false) }
  }

  for name in names_in("{folder}/views") {
    if is_view(name) { io.remove("{folder}/views/{name}", durable: false) }
  }
}

pub fn save_view(folder: Path, view: View, scene: Size, name: Str, image: Image) {
  io.make_folders("{folder}/views")
  file_name = "{view.name}-{(scene + 1).zero_pad(scene_digits)}-{name}.png"
  io.save("{folder}/views/{file_name}", png.encode(image), durable: false)
}

pub fn save_site(folder: Path, image: Image) {
  io.make_folders("{folder}/views")
  io.save(site_path(folder), png.encode(image), durable: false)
}

pub fn save_flights(folder: Path, files: [List<u8>]) {
  claim never uses files except [io.make_folders, io.save]
  claim before io.save(path, saved, _) {
    any index, file in files { path == flight_path(folder, index + 1) and saved == file }
  }

  claim if succeeds {
    every index, file in files { io.save(flight_path(folder, index + 1), file) returned _ }
  }

  io.make_folders("{folder}/flights")
  for index, file in files {
    io.save(flight_path(folder, index + 1), file, durable: false)
  }
}

// The report comes last, and only once the rest is on the disk. So a folder that has one is whole.
pub fn finish(folder: Path, report: Str) {
  io.sync_tree(folder)
  io.save(report_path(folder), report)
}

pub fn count_flights(folder: Path) -> Int {
  names_in("{folder}/flights").count(name => is_flight(name))
}

pub fn read_flights(folder: Path, drones: Size) -> List<List<u8>> {
  claim if succeeds {
    result.size == drones and every index, file in result {
      any io.read(path, _) returned contents {
        path == flight_path(folder, index + 1) and contents == file
      }
    }
  }

  List.filled_by(drones, index => io.read(flight_path(folder, index + 1)))
}
