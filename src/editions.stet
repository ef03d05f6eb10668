// Reads the lines by which server/wal says how old a journal's files are.
//
// After a crash, it copies the journal from one of journal.0 and journal.1 to the other, which
// makes a new edition. It has no call that reads these lines, so the tests of bad copies in
// scenes/bad_copies.tests will fail if a later Stet changes them.
import crc

// Editions are numbered from 1. `copied_bytes` is how long this one was when it was made.
pub data Edition { number: Int, copied_bytes: Int }

// What journal.end says of the journal, as the last command that wrote it left it.
pub data Ending { edition: Edition, entries: Int }

// A file's first line is within this many bytes.
pub const start_size = 128

// The first line of a file, less its checksum. It's none if that's damaged or was never finished.
fn first_line(start: [u8]) -> [u8]? {
  (line, some(_)) = start.trim_start().cut('\n') else return none
  (checksum, some(rest)) = line.cut(' ') else return none
  if checksum.to_int() == Int(crc.crc32c(0, rest)) { rest } else { none }
}

fn numbers_in(line: [u8]) -> List<Int> { line.words().filter_map(word => word.to_int()) }

// Whether journal.0 or journal.1 is the spare, which holds no entries, from the start of that file.
pub fn is_spare(start: [u8]) -> Bool { start.starts_with("\n{"-".repeat(62)}\n") }

// The edition in journal.0 or journal.1. The spare has none.
pub fn edition_in(start: [u8]) -> Edition? {
  line = try first_line(start)

  // The first edition began as just this line, which has 15 bytes with its checksum.
  if line == "1 " { return Edition { number: 1, copied_bytes: 15 } }
  [number, copied_bytes] = numbers_in(try line.strip_prefix("#")) else return none
  Edition { number, copied_bytes }
}

// Reads journal.end. Its count of records includes one of the library's own.
pub fn ending_in(start: [u8]) -> Ending? {
  [_, records, number, copied_bytes] = numbers_in(try first_line(start)) else return none
  Ending { edition: Edition { number, copied_bytes }, entries: records - 1 }
}
