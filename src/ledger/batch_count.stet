// A note, beside the log, of how many batches the log has confirmed. A log that has lost its end
// looks just like one whose last write a crash tore, and only this note tells them apart.
//
// It's written after the log's sync, so it's never ahead of the log. It isn't synced itself, which
// would double the wait for each answer, so a power cut may leave it behind the log, or torn.
import crc
import io

pub const file_name = "batches.count"

// The count, and then its checksum.
const count_size = 8
const note_size = count_size + 4

pub unique type Note { file: io.File }

// Only the process that has the log open may call this.
pub fn open(folder: Path) -> Note {
  Note { file: io.open_to_write("{folder}/{file_name}") catch e { fail e.error() } }
}

pub fn Note.write(self, count: Size) {
  digits = u64(count).le_bytes()
  @file.write_at(0, concat([digits, crc.crc32(0, digits).le_bytes()])) catch e { fail e.error() }
}

// Returns how many batches the log must have. That's 0 if the note is missing or torn, since a
// crash can leave it so.
pub fn read(folder: Path) -> u64 {
  note = io.open("{folder}/{file_name}").read_exact(0, note_size) catch e {
    if e.reason is :missing { return 0 }
    fail e.error()
  }

  decode(note else return 0) else 0
}

fn decode(note: [u8]) -> u64? {
  if note.le32(count_size) != crc.crc32(0, note[..count_size]) { return none }
  note.le64(0)
}
