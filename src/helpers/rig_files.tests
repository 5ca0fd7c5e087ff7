// Copies a rig's files and puts them back, as someone might by hand.
import server/scenarios { read_file_bytes, write_file }

pub const journal_path = "rig/controller/journal"
pub const truth_path = "rig/simulator/truth"
pub const register_path = "rig/simulator/zones"

// To put one file back, give its copy to `write_file`.
pub fn copy_of(path: Str) -> List<u8> { read_file_bytes(path) else panic("{path} is there") }

// A copy of both sides' files.
pub data Backup { journal: List<u8>, truth: List<u8> }

pub fn Backup.of(folder: Str) -> Backup {
  Backup {
    journal: copy_of("{folder}/controller/journal"),
    truth: copy_of("{folder}/simulator/truth"),
  }
}

pub fn Backup.restore(self) {
  write_file(journal_path, @journal)
  write_file(truth_path, @truth)
}
