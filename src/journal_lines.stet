// The journal as lines of bytes. A line is the CRC-32 of a payload, a space, that payload and a
// newline. The last newline may be lost or torn at any time, even after its line has been read, and
// that line still counts. Only this module has to allow for that.
import crc
import io

pub fn framed(payload: Str) -> Text { "{digest(payload.bytes)} {payload}\n" }

// Takes a line without its newline. Returns none if its checksum is wrong.
pub fn unframed(line: [u8]) -> [u8]? {
  (stated, some(payload)) = line.cut(' ') else return none
  if stated == digest(payload).bytes { payload } else { none }
}

fn digest(payload: [u8]) -> Text { Int(crc.crc32(0, payload)).hex(8) }

pub fn has_good_line(bytes: [u8]) -> Bool {
  bytes.split('\n').any(line => unframed(line) is not none)
}

// What a power cut can leave of a newline that was being restored.
const torn_newline = "\0"

// Returns the first line without its newline, and what follows. A torn newline ends a line too,
// since that may have been reported, but it's left over as a bad line of its own.
pub fn cut_line(bytes: [u8]) -> ([u8], [u8]) {
  if bytes.cut('\n') is (line, some(rest)) { return (line, rest) }
  line = bytes.strip_suffix(torn_newline) else bytes
  (line, bytes[line.size..])
}

// The lines that a process has read. Both fields leave out the last one's newline, so that they
// hold whether or not the file has it.
pub type Seen { size: Size, checksum: u32 }

// These two take a line without its newline.
pub fn Seen.new(first_line: [u8]) -> Seen {
  Seen { size: first_line.size, checksum: crc.crc32(0, first_line) }
}

pub fn Seen.add(edit self, line: [u8]) {
  @size += 1 + line.size
  @checksum = crc.crc32(crc.crc32(@checksum, "\n"), line)
}

// Returns what the file has after these lines, or none if it no longer starts with them.
pub fn Seen.unread_in(self, log: io.Appender) -> List<u8>? {
  if log.change is :other and crc.crc32(0, try log.file.read_exact(0, @size)) != @checksum {
    return none
  }

  var unread = try log.file.read_exact(@size, log.size - @size)
  (added_to_last_line, rest) = cut_line(unread)
  if not added_to_last_line.is_empty() { return none }
  unread.remove_range(0, unread.size - rest.size)
  unread
}

// The file must have just these lines, with no bad end.
pub fn Seen.lacks_newline_in(self, log: io.Appender) -> Bool { log.size == @size }
