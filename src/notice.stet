// What a running simulator would greet a controller with. A watcher can't ask it, since it may be
// busy or frozen, and can't trust its file, which may have been put back.
//
// So the simulator posts a notice before each move, and holds a lock on it. No copy can pass for
// that: each notice has a new name, and an earlier one isn't locked.
import io
import json { Json }
import tasks
import ./home { Home }
import ./motion { Steps }
import ./sealed { seal, unseal }
import ./store { Store }
import ./tally { Tally, new_id }

// In place of the steps taken, it has the most that there may be by now.
pub data Notice is Json { home: Home, tally: Tally, last_taken: Steps }

// A simulator is running, and its notice is gone, or it's from a build that posted none.
pub data NoNotice {}

const prefix = "notice-"

// A simulator that's only just starting has this long to post its first notice.
const max_wait = 3s
const between_looks = 10ms

// The notice stands until the file that this returns is dropped.
pub fn post(store: Store, tally: Tally, last_taken: Steps) -> io.File {
  require store.side is :simulator

  // It's locked before a watcher could open it, so the simulator never waits for one.
  (draft, name) = ("draft", "{prefix}{new_id()}")
  store.folder.remove(draft, durable: false)
  file = store.folder.create_new(draft, replacing: none)
  file.add(seal(Notice { home: store.home(), tally, last_taken }))
  file.lock()
  store.folder.rename(draft, name, durable: false)
  for other in store.folder.list_names() {
    if other.starts_with(prefix) and other != name { store.folder.remove(other, durable: false) }
  }

  file
}

fn read_if_standing(folder: io.Folder, name: Str) -> Notice? {
  file = folder.open(name) catch io.Error { reason: :missing, .. } { return none }
  file.lock(wait: 0s, shared: true) catch io.Error { reason: :busy, .. } {
    return unseal<Notice>(file.read_all(), folder.name_of(name))
  }

  none
}

// Returns none if no simulator is running.
pub fn Notice.find(rig: Path) -> Notice? {
  folder = io.Folder.open_to_read("{rig}/simulator")
  for _ in 0..max_wait.ms() / between_looks.ms() {
    running = try home.of_running_simulator(rig)
    for name in folder.list_names().filter(each => each.starts_with(prefix)) {
      if read_if_standing(folder, name) is some(notice) and notice.home == running { return notice }
    }

    _ = tasks.sleep(between_looks)
  }

  fail NoNotice {}
}
