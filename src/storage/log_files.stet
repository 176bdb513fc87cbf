// How server/wal lays out a log's two files. It has no call to salvage a log that's cut short, so
// cuts.stet has to read and write them itself.
//
// Now and then server/wal copies the log to its other file. Each line is "\nCHECKSUM BODY\n", and
// the bodies of a copy are:
//
//     #GENERATION END   the header, with where the copy ends. The higher generation is in use.
//     0 RECORD          one for each entry. An entry that's added later has a position, and not 0.
//     COUNT             the seal, which ends the copy. There's a space after the count.
//
// A log that was never copied has the header "1 ". The file that isn't in use begins with dashes.
// Zeros may follow the last line, as room for more.
import crc

pub const log_name = "entries"
pub const names: List<Text> = ["{log_name}.0", "{log_name}.1"]
pub const first_copy_generation = 2
const header_size = 64

pub data LogFile {
  generation: Int,
  copy_end: Int,
  records: List<[u8]>,  // These stop at the first line that's incomplete or altered.
  is_unaltered: Bool,
  has_only_copies: Bool,
}

// Returns none if the file has no valid header.
pub fn parse(file: [u8]) -> LogFile? {
  lines = whole_lines(file)
  (generation, copy_end) = try read_header(try checked_body(try lines.first()))
  var records = List<[u8]>(), is_unaltered = true, copied_count = 0
  for line in lines[1..] {
    body = checked_body(line) else {
      is_unaltered = false
      break
    }

    if body.cut(' ') is (position, some(record)) and not record.is_empty() {
      records.push(record)
      if position == "0" { copied_count += 1 }
    }
  }

  has_only_copies = copied_count == lines.size - 1
  LogFile { generation, copy_end, records, is_unaltered, has_only_copies }
}

// Returns the generation, and where the copy ends.
fn read_header(body: [u8]) -> (Int, Int)? {
  if body == "1 " { return (1, 0) }
  (generation, end) = (try body.strip_prefix("#")).cut(' ')
  (try generation.parse_digits(10), try (try end).parse_digits(10))
}

pub fn is_cut_in_header(file: [u8]) -> Bool {
  file.size < header_size and whole_lines(file).is_empty()
}

pub fn is_spare(file: [u8]) -> Bool { file.starts_with("\n---") }

// A file's last bytes are enough to tell, since no entry has this many zeros in a row.
pub const ending_size = 16

pub fn may_end_mid_line(ending: [u8]) -> Bool {
  not ending.ends_with("\n") and ending.any(byte => byte != 0)
}

fn whole_lines(file: [u8]) -> List<[u8]> {
  end = file.find_last('\n') else return []
  file[..end].split('\n').filter(line => not line.is_empty())
}

fn checked_body(line: [u8]) -> [u8]? {
  (checksum, some(body)) = line.cut(' ') else return none
  if checksum.parse_digits(10) == Int(crc.crc32c(0, body)) { body } else { none }
}

fn line_of(body: [u8]) -> List<u8> { concat(["\n{crc.crc32c(0, body)} ", body, "\n"]) }

// Lays out a complete copy of just those records.
pub fn copy_of(generation: Int, records: [[u8]]) -> List<u8> {
  var lines = List<u8>()
  for record in records { lines.append(line_of(concat(["0 ", record]))) }
  lines.append(line_of("{records.size} "))

  padded = concat(["\n".repeat(header_size), line_of("#{generation} {header_size + lines.size}")])
  concat([padded.last_items(header_size), lines])
}
