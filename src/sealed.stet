// The form of a rig's files, which is a line of JSON and a line with its checksum.
//
// A file is replaced whole at every save, so a crash can't tear it, and a bad checksum always means
// damage. In a log that's appended to, a damaged last intent would look like a torn one, and be
// dropped though the arm had acted on it.
import crc
import io
import json { Json }

pub data Damaged { file: Text }

fn checksum_line(body: [u8]) -> Text { "{crc.crc32(0, body).hex(8)}\n" }

pub fn seal<T: Json>(value: T) -> Text {
  body = json.encode(value)
  "{body}\n{checksum_line(body)}"
}

pub fn unseal<T: Json + Owned>(contents: [u8], file: Text) -> T {
  (body, checksum) = contents.cut('\n')
  if checksum != checksum_line(body).bytes { fail Damaged { file } }
  json.decode_saved<T>(body) catch _ { fail Damaged { file } }
}

pub fn load<T: Json + Owned>(folder: io.Folder, name: Str) -> T {
  unseal<T>(folder.read(name), folder.name_of(name))
}
