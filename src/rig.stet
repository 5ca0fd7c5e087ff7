// A rig is the folder that holds one rehearsal:
//
//     controller/journal   what the controller knows
//     simulator/truth      where the arm really is
//
// Each file is a line of JSON and a line with its checksum. It's replaced whole at every save, so a
// crash can't tear it, and a bad checksum always means damage. In a log that's appended to, a
// damaged last intent would look like a torn one, and be dropped though the arm had acted on it.
import crc
import file_trees
import io
import json { Json }
import system
import ./arm { Arm }
import ./journal { Journal }
import ./mechanism { Mechanism }

pub data Damaged { file: Text }

fn checksum_line(body: [u8]) -> Text { "{crc.crc32(0, body).hex(8)}\n" }

fn seal<T: Json>(value: T) -> Text {
  body = json.encode(value)
  "{body}\n{checksum_line(body)}"
}

fn load<T: Json + Owned>(folder: io.Folder, name: Str) -> T {
  contents = folder.read(name)
  (body, checksum) = contents.cut('\n')
  if checksum != checksum_line(body).bytes { fail Damaged { file: folder.name_of(name) } }
  json.decode_saved<T>(body) catch _ { fail Damaged { file: folder.name_of(name) } }
}

// The folder appears whole or not at all, and never replaces one that's there.
pub fn create(rig: Path, arm: Arm) {
  options = system.TreeOptions { max_total_bytes: system.no_limit, mode: 0o666 }
  file_trees.save_tree_with(rig, options, (edit tree) => {
    tree.add_file("controller/journal", add => add(seal(Journal.new(arm))))
    tree.add_file("simulator/truth", add => add(seal(Mechanism.new(arm))))
  })
}

pub fn read_journal(rig: Path) -> Journal {
  load<Journal>(io.Folder.open_to_read("{rig}/controller"), "journal")
}

pub fn read_truth(rig: Path) -> Mechanism {
  load<Mechanism>(io.Folder.open_to_read("{rig}/simulator"), "truth")
}
