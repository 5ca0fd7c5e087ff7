// A rig is the folder that holds one rehearsal:
//
//     controller/journal   what the controller knows
//     simulator/truth      where the arm really is
//     simulator/zones      the added zones that a journal has to have, once there have been any
//     simulator/socket     where the controller reaches the simulator
//
// Each file is a line of JSON and a line with its checksum. It's replaced whole at every save, so a
// crash can't tear it, and a bad checksum always means damage. In a log that's appended to, a
// damaged last intent would look like a torn one, and be dropped though the arm had acted on it.
import crc
import file_trees
import io
import json { Json }
import system
import ./arm { Arm }
import ./journal { Journal }
import ./mechanism { Mechanism }
import ./register { Register }
import ./tally

// Each side has a folder of its name.
pub table Side | file: Str {
  controller   | "journal"
  simulator    | "truth"
}

pub data Damaged { file: Text }
pub data InUse { side: Side }

// The sole right to change one side's file. The kernel releases it however the process ends.
pub unique type Store { side: Side, folder: io.Folder, _lock: io.Lock }

fn checksum_line(body: [u8]) -> Text { "{crc.crc32(0, body).hex(8)}\n" }

fn seal<T: Json>(value: T) -> Text {
  body = json.encode(value)
  "{body}\n{checksum_line(body)}"
}

fn load<T: Json + Owned>(folder: io.Folder, name: Str) -> T {
  contents = folder.read(name)
  (body, checksum) = contents.cut('\n')
  if checksum != checksum_line(body).bytes { fail Damaged { file: folder.name_of(name) } }
  json.decode_saved<T>(body) catch _ { fail Damaged { file: folder.name_of(name) } }
}

// The folder appears whole or not at all, and never replaces one that's there.
pub fn create(rig: Path, arm: Arm) {
  id = tally.new_id()
  options = system.TreeOptions { max_total_bytes: system.no_limit, mode: 0o666 }
  file_trees.save_tree_with(rig, options, (edit tree) => {
    tree.add_file("controller/journal", add => add(seal(Journal.new(arm, id))))
    tree.add_file("simulator/truth", add => add(seal(Mechanism.new(arm, id))))
  })
}

pub fn socket(rig: Path) -> Path { "{rig}/simulator/socket" }

// Which folder a simulator runs in. Every copy of a rig has its own, even if it has the same id and
// links to the same files.
pub data Home { device: Int, inode: Int }

fn Home.of(folder: io.Folder) -> Home {
  stat = folder.stat() else fail folder.error("", :missing)
  Home { device: stat.device, inode: stat.inode }
}

// Returns none unless a simulator is running there.
pub fn running_home(rig: Path) -> Home? {
  folder = io.Folder.open_to_read("{rig}/simulator")
  _probe = folder.lock(wait: 0s, shared: true) catch io.Error { reason: :busy, .. } {
    return Home.of(folder)
  }

  none
}

// A reader takes no lock, so it can watch a move.
fn peek<T: Json + Owned>(rig: Path, side: Side) -> T {
  load<T>(io.Folder.open_to_read("{rig}/{side.name}"), side.file)
}

pub fn read_journal(rig: Path) -> Journal { peek<Journal>(rig, :controller) }

pub fn read_truth(rig: Path) -> Mechanism { peek<Mechanism>(rig, :simulator) }

// The register is on the simulator's side, so that it isn't put back along with the journal's
// folder. Only the holder of the controller's Store changes it.
const register_file = "zones"

fn read_register(rig: Path) -> Register {
  folder = io.Folder.open_to_read("{rig}/simulator")
  load<Register>(folder, register_file) catch io.Error { reason: :missing, .. } { Register {} }
}

// A controller builds on what it reads, so a power cut mustn't take back a save that was killed.
pub fn read_lasting_register(rig: Path) -> Register {
  io.sync("{rig}/simulator")
  read_register(rig)
}

pub fn save_register(rig: Path, register: Register) {
  io.Folder.open_to_edit("{rig}/simulator").save(register_file, seal(register))
}

// Refuses a journal just as a controller would, but needs no simulator. It takes only what a
// greeting has from the simulator's file. That's read second, since the arm is always saved ahead
// of the progress in the journal.
pub fn read_checked_journal(rig: Path) -> Journal {
  loop {
    saved = read_journal(rig)
    Mechanism { tally: arm_tally, last_taken, .. } = peek<Mechanism>(rig, :simulator)
    register = read_register(rig)
    var journal = copy saved
    {
      journal.resume(arm_tally, last_taken)
      register.check(edit journal)
    } catch refusal {
      // A controller may have begun another move, or changed a zone, between the reads.
      if read_journal(rig) != saved or read_register(rig) != register { continue }
      fail refusal
    }

    return journal
  }
}

pub fn lock(rig: Path, side: Side) -> Store {
  folder = io.Folder.open_to_edit("{rig}/{side.name}")

  // The wait is for a process that has just been killed, and hasn't quite gone.
  held = folder.lock(wait: 1s) catch io.Error { reason: :busy, .. } { fail InUse { side } }
  Store { side, folder, _lock: held }
}

pub fn Store.load<T: Json + Owned>(self) -> T { load<T>(@folder, @side.file) }

pub fn Store.home(self) -> Home { Home.of(@folder) }

// Makes sure that a power cut can't take back a save that was killed just before its end.
pub fn Store.sync(self) { @folder.sync() }

// Once this returns, the value survives a power cut.
pub fn Store.save<T: Json>(self, value: T) { @folder.save(@side.file, seal(value)) }
