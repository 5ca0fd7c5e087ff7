// A rig is the folder that holds one rehearsal:
//
//     controller/journal   what the controller knows
//     simulator/truth      where the arm really is
//     simulator/zones      the added zones that a journal has to have, once there have been any
//     simulator/notice-ID  which moves the running simulator has received
//     simulator/socket     where the controller reaches the simulator
//
// Each file is a line of JSON and a line with its checksum. It's replaced whole at every save, so a
// crash can't tear it, and a bad checksum always means damage. In a log that's appended to, a
// damaged last intent would look like a torn one, and be dropped though the arm had acted on it.
import crc
import file_trees
import io
import json { Json }
import system
import tasks
import ./arm { Arm }
import ./journal { Journal }
import ./mechanism { Mechanism }
import ./motion { Steps }
import ./register { Register }
import ./tally { Tally }

// Each side has a folder of its name.
pub table Side | file: Str {
  controller   | "journal"
  simulator    | "truth"
}

pub data Damaged { file: Text }
pub data InUse { side: Side }

// The sole right to change one side's file. The kernel releases it however the process ends.
pub unique type Store { side: Side, folder: io.Folder, _lock: io.Lock }

fn checksum_line(body: [u8]) -> Text { "{crc.crc32(0, body).hex(8)}\n" }

fn seal<T: Json>(value: T) -> Text {
  body = json.encode(value)
  "{body}\n{checksum_line(body)}"
}

fn unseal<T: Json + Owned>(contents: [u8], file: Text) -> T {
  (body, checksum) = contents.cut('\n')
  if checksum != checksum_line(body).bytes { fail Damaged { file } }
  json.decode_saved<T>(body) catch _ { fail Damaged { file } }
}

fn load<T: Json + Owned>(folder: io.Folder, name: Str) -> T {
  unseal<T>(folder.read(name), folder.name_of(name))
}

// The folder appears whole or not at all, and never replaces one that's there.
pub fn create(rig: Path, arm: Arm) {
  id = tally.new_id()
  options = system.TreeOptions { max_total_bytes: system.no_limit, mode: 0o666 }
  file_trees.save_tree_with(rig, options, (edit tree) => {
    tree.add_file("controller/journal", add => add(seal(Journal.new(arm, id))))
    tree.add_file("simulator/truth", add => add(seal(Mechanism.new(arm, id))))
  })
}

pub fn socket(rig: Path) -> Path { "{rig}/simulator/socket" }

// Which folder a simulator runs in. Every copy of a rig has its own, even if it has the same id and
// links to the same files.
pub data Home { device: Int, inode: Int }

fn Home.of(folder: io.Folder) -> Home {
  stat = folder.stat() else fail folder.error("", :missing)
  Home { device: stat.device, inode: stat.inode }
}

// Returns none unless a simulator is running there.
pub fn running_home(rig: Path) -> Home? {
  folder = io.Folder.open_to_read("{rig}/simulator")
  _probe = folder.lock(wait: 0s, shared: true) catch io.Error { reason: :busy, .. } {
    return Home.of(folder)
  }

  none
}

// A reader takes no lock, so it can watch a move.
fn peek<T: Json + Owned>(rig: Path, side: Side) -> T {
  load<T>(io.Folder.open_to_read("{rig}/{side.name}"), side.file)
}

pub fn read_journal(rig: Path) -> Journal { peek<Journal>(rig, :controller) }

pub fn read_truth(rig: Path) -> Mechanism { peek<Mechanism>(rig, :simulator) }

// The register is on the simulator's side, so that it isn't put back along with the journal's
// folder. Only the holder of the controller's Store changes it.
const register_file = "zones"

fn read_register(rig: Path) -> Register {
  folder = io.Folder.open_to_read("{rig}/simulator")
  load<Register>(folder, register_file) catch io.Error { reason: :missing, .. } { Register {} }
}

// A controller builds on what it reads, so a power cut mustn't take back a save that was killed.
pub fn read_lasting_register(rig: Path) -> Register {
  io.sync("{rig}/simulator")
  read_register(rig)
}

pub fn save_register(rig: Path, register: Register) {
  io.Folder.open_to_edit("{rig}/simulator").save(register_file, seal(register))
}

// What a running simulator would greet a controller with. A watcher can't ask it, since it may be
// busy or frozen, and can't trust its file, which may have been put back.
//
// So the simulator posts a notice before each move, and holds a lock on it. No copy can pass for
// that: each notice has a new name, and an earlier one isn't locked. In place of the steps taken,
// it has the most that there may be by now.
data Notice is Json { home: Home, tally: Tally, last_taken: Steps }

const notice_prefix = "notice-"

// A simulator is running, and its notice is gone, or it's from a build that posted none.
pub data NoNotice {}

// The notice stands until the file that this returns is dropped.
pub fn Store.post(self, arm_tally: Tally, last_taken: Steps) -> io.File {
  // It's locked before a watcher could open it, so the simulator never waits for one.
  (draft, name) = ("draft", "{notice_prefix}{tally.new_id()}")
  @folder.remove(draft, durable: false)
  file = @folder.create_new(draft, replacing: none)
  file.add(seal(Notice { home: @home(), tally: arm_tally, last_taken }))
  file.lock()
  @folder.rename(draft, name, durable: false)
  for other in @folder.list_names() {
    if other.starts_with(notice_prefix) and other != name { @folder.remove(other, durable: false) }
  }

  file
}

fn standing_notice(folder: io.Folder, name: Str) -> Notice? {
  file = folder.open(name) catch io.Error { reason: :missing, .. } { return none }
  file.lock(wait: 0s, shared: true) catch io.Error { reason: :busy, .. } {
    return unseal<Notice>(file.read_all(), folder.name_of(name))
  }

  none
}

// Returns none if no simulator is running. It waits three seconds for one that's only just
// starting.
fn read_notice(rig: Path) -> Notice? {
  folder = io.Folder.open_to_read("{rig}/simulator")
  for _ in 0..300 {
    home = try running_home(rig)
    for name in folder.list_names().filter(each => each.starts_with(notice_prefix)) {
      if standing_notice(folder, name) is some(notice) and notice.home == home { return notice }
    }

    _ = tasks.sleep(10ms)
  }

  fail NoNotice {}
}

// Refuses a journal just as a controller would, but needs no simulator. It takes only what a
// greeting has from the simulator's file. That's read second, since the arm is always saved ahead
// of the progress in the journal.
pub fn read_checked_journal(rig: Path) -> Journal {
  loop {
    saved = read_journal(rig)
    Mechanism { tally: arm_tally, last_taken, .. } = peek<Mechanism>(rig, :simulator)
    (notice, register) = (read_notice(rig), read_register(rig))
    var journal = copy saved
    {
      if notice is some(running) {
        var checked = copy saved
        checked.resume(running.tally, running.last_taken)
      }

      journal.resume(arm_tally, last_taken)
      register.check(edit journal)
    } catch refusal {
      // A controller may have begun another move, or changed a zone, between the reads.
      if read_journal(rig) != saved or read_register(rig) != register { continue }
      fail refusal
    }

    return journal
  }
}

pub fn lock(rig: Path, side: Side) -> Store {
  folder = io.Folder.open_to_edit("{rig}/{side.name}")

  // The wait is for a process that has just been killed, and hasn't quite gone.
  held = folder.lock(wait: 1s) catch io.Error { reason: :busy, .. } { fail InUse { side } }
  Store { side, folder, _lock: held }
}

pub fn Store.load<T: Json + Owned>(self) -> T { load<T>(@folder, @side.file) }

pub fn Store.home(self) -> Home { Home.of(@folder) }

// Makes sure that a power cut can't take back a save that was killed just before its end.
pub fn Store.sync(self) { @folder.sync() }

// Once this returns, the value survives a power cut.
pub fn Store.save<T: Json>(self, value: T) { @folder.save(@side.file, seal(value)) }
