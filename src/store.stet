// The sole right to change what one side of a rig saves. The controller's Store covers the journal
// and the register, and the simulator's covers the truth and the notices.
//
// It's a lock on the side's folder, which the kernel releases however the process ends.
import io
import json { Json }
import ./home { Home }
import ./rig { Side }
import ./sealed { seal }

pub data InUse { side: Side }

pub unique type Store {
  pub readonly rig: Path,
  pub readonly side: Side,
  pub readonly folder: io.Folder,
  _lock: io.Lock,
}

pub fn Store.lock(rig: Path, side: Side) -> Store {
  folder = io.Folder.open_to_edit("{rig}/{side.name}")

  // The wait is for a process that has just been killed, and hasn't quite gone.
  held = folder.lock(wait: 1s) catch io.Error { reason: :busy, .. } { fail InUse { side } }
  Store { rig, side, folder, _lock: held }
}

pub fn Store.load<T: Json + Owned>(self) -> T { sealed.load<T>(@folder, @side.file) }

pub fn Store.home(self) -> Home { Home.of(@folder) }

// Makes sure that a power cut can't take back a save that was killed just before its end.
pub fn Store.sync(self) { @folder.sync() }

// Once this returns, the value survives a power cut.
pub fn Store.save<T: Json>(self, value: T) { @folder.save(@side.file, seal(value)) }
