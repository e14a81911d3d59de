// The count, kept beside the log, of how many batches the log has confirmed. A log that has lost
// its end looks just like one whose last write a crash tore, and only this count tells them apart.
//
// It's written after the log's sync, so it's never ahead of the log. It isn't synced itself, which
// would double the wait for each answer, so a power cut may leave it behind the log, or torn.
import crc
import io

pub const file_name = "batches.count"

// The file holds the count, and then its checksum.
const count_size = 8
const file_size = count_size + 4

pub unique type CountFile { file: io.File }

// Only the process that has the log open may call this.
pub fn open(folder: Path) -> CountFile {
  CountFile { file: io.open_to_write("{folder}/{file_name}") catch e { fail e.error() } }
}

pub fn CountFile.write(self, count: Size) {
  digits = u64(count).le_bytes()
  @file.write_at(0, concat([digits, crc.crc32(0, digits).le_bytes()])) catch e { fail e.error() }
}

// Returns how many batches the log must have. That's 0 if the file is missing or torn, since a
// crash can leave it so.
pub fn read(folder: Path) -> u64 {
  contents = io.open("{folder}/{file_name}").read_exact(0, file_size) catch e {
    if e.reason is :missing { return 0 }
    fail e.error()
  }

  decode(contents else return 0) else 0
}

fn decode(contents: [u8]) -> u64? {
  if contents.le32(count_size) != crc.crc32(0, contents[..count_size]) { return none }
  contents.le64(0)
}
