// Tells a log that's cut short from one that's altered, and works out how to mend it.
//
// Now and then server/wal copies the log to its other file. It recovers from a cut that falls after
// the copy, but takes any earlier one for damage, and has no call to salvage the rest. So this
// module has to know how those files are laid out. Each line is "\nCHECKSUM BODY\n", and the bodies
// of a copy are:
//
//     #GENERATION END   the header, with where the copy ends. The higher generation is in use.
//     0 RECORD          one for each entry. An entry that's added later has a position, and not 0.
//     COUNT             the seal, which ends the copy. There's a space after the count.
//
// A log that was never copied has the header "1 ". The file that isn't in use begins with dashes.
// Zeros may follow the last line, as room for more.
import crc

const header_size = 64
const first_copy_generation = 2

pub data Cut {
  file: Int,  // which of the files was cut
  whole_entries: Int,
  mended: List<u8>,  // what that file has to hold, for the log to open with just those entries
}

// Takes the contents of a log's files, which server/wal has refused. Returns none if a cut doesn't
// account for that.
pub fn find(files: [List<u8>]) -> Cut? {
  logs = files.map(file => read_log(file))
  if logs.all(log => log is none) {
    if not files.all(file => is_cut_in_header(file) or file.starts_with("\n---")) { return none }
    return mend(try files.find_where(file => is_cut_in_header(file)), first_copy_generation, [])
  }

  file = try logs.find_max_by(log => log?.generation else 0)
  newest = try logs[file]
  if files[file].size >= newest.copy_end or not newest.has_only_copies { return none }

  // After a crash, the file that was being copied may still have the entries that were cut off.
  var records = newest.records
  for log in logs {
    if log is some(other) and other.records.first_items(records.size) == records {
      records = other.records
    }
  }

  mend(file, newest.generation, records)
}

// A file's last bytes are enough to tell, since no entry has this many zeros in a row.
pub const ending_size = 16

pub fn may_end_mid_line(ending: [u8]) -> Bool {
  not ending.ends_with("\n") and ending.any(byte => byte != 0)
}

pub data PartialLine { bytes: List<u8>, entries_before: Int }

// Returns what server/wal would drop from a file that's cut after its copy.
pub fn partial_line(file: [u8]) -> PartialLine? {
  log = try read_log(file)
  start = try file.find_last('\n')
  if start < log.copy_end or not log.is_unaltered or not may_end_mid_line(file[start + 1..]) {
    return none
  }

  PartialLine { bytes: file[start..], entries_before: log.records.size }
}

type LogFile {
  generation: Int,
  copy_end: Int,
  records: List<[u8]>,  // These stop at the first line that's incomplete or altered.
  is_unaltered: Bool,
  has_only_copies: Bool,
}

// Returns none if the file has no valid header.
fn read_log(file: [u8]) -> LogFile? {
  lines = whole_lines(file)
  (generation, copy_end) = try read_header(try checked_body(try lines.first()))
  var records = List<[u8]>(), is_unaltered = true, copied_count = 0
  for line in lines[1..] {
    body = checked_body(line) else {
      is_unaltered = false
      break
    }

    if body.cut(' ') is (position, some(record)) and not record.is_empty() {
      records.push(record)
      if position == "0" { copied_count += 1 }
    }
  }

  has_only_copies = copied_count == lines.size - 1
  LogFile { generation, copy_end, records, is_unaltered, has_only_copies }
}

// Returns the generation, and where the copy ends.
fn read_header(body: [u8]) -> (Int, Int)? {
  if body == "1 " { return (1, 0) }
  (generation, end) = (try body.strip_prefix("#")).cut(' ')
  (try generation.parse_digits(10), try (try end).parse_digits(10))
}

fn is_cut_in_header(file: [u8]) -> Bool { file.size < header_size and whole_lines(file).is_empty() }

fn whole_lines(file: [u8]) -> List<[u8]> {
  end = file.find_last('\n') else return []
  file[..end].split('\n').filter(line => not line.is_empty())
}

fn checked_body(line: [u8]) -> [u8]? {
  (checksum, some(body)) = line.cut(' ') else return none
  if checksum.parse_digits(10) == Int(crc.crc32c(0, body)) { body } else { none }
}

fn line_of(body: [u8]) -> List<u8> { concat(["\n{crc.crc32c(0, body)} ", body, "\n"]) }

// Lays out a complete copy of just those records.
fn mend(file: Int, generation: Int, records: [[u8]]) -> Cut {
  var lines = List<u8>()
  for record in records { lines.append(line_of(concat(["0 ", record]))) }
  lines.append(line_of("{records.size} "))

  padded = concat(["\n".repeat(header_size), line_of("#{generation} {header_size + lines.size}")])
  Cut { file, whole_entries: records.size, mended: concat([padded.last_items(header_size), lines]) }
}
