// Splits the collector's input into lines, without ever holding much more than the longest one.
import io

// This leaves out the final line feed, but not a carriage return or a byte-order mark.
pub const max_bytes = 4096

const byte_order_mark = "\u{feff}"

pub type Line = whole(List<u8>) | too_long

// Returns the next line once it has ended, or none at the end of the input.
pub fn next(edit input: io.Reader, is_first: Bool) -> Line? {
  // A line is passed on as it was read, but for a mark at the start of the input.
  claim if succeeds and result is some(:whole(line)) {
    last io.Reader.read_until returned some(raw)
      and (raw == line or (is_first and raw == byte_order_mark.bytes + line))
  }

  found = input.read_until('\n', max_bytes + 1) catch io.Error { reason: :too_large, .. } {
    skip_line(edit input)
    return :too_long
  }

  line = try found

  // The last line may have used the byte that was allowed for its line feed.
  if line.size > max_bytes { return :too_long }
  if is_first and line.strip_prefix(byte_order_mark) is some(rest) { return :whole(copy rest) }
  :whole(line)
}

fn skip_line(edit input: io.Reader) {
  // It never asks the reader to hold more than its next chunk.
  claim never uses Stdin except [io.Reader.fill]
  claim before io.Reader.fill(_, wanted) { wanted == 1 }

  while input.fill(1) > 0 {
    if input.buffered().find('\n') is some(end) { return input.skip(end + 1) }
    input.skip(input.buffered().size)
  }
}
