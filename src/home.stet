// Which folder a simulator runs in. Every copy of a rig has its own, even if it has the same id and
// links to the same files.
import io

pub data Home { device: Int, inode: Int }

pub fn Home.of(folder: io.Folder) -> Home {
  stat = folder.stat() else fail folder.error("", :missing)
  Home { device: stat.device, inode: stat.inode }
}

// Returns none unless a simulator is running in this rig, which is while its Store is held.
pub fn of_running_simulator(rig: Path) -> Home? {
  folder = io.Folder.open_to_read("{rig}/simulator")
  _probe = folder.lock(wait: 0s, shared: true) catch io.Error { reason: :busy, .. } {
    return Home.of(folder)
  }

  none
}
