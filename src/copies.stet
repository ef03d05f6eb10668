// Judges whether the files in a folder are a sound book. server/wal makes any file that it doesn't
// find, and would take a mistyped folder or a bad copy for a sound book with less in it.
import crc
import error
import io
import server/wal

pub const log_name = "journal"

// One of the two halves, journal.0 and journal.1, has the entries, and the other is a spare.
pub fn half_file(folder: Path, half: Int) -> Path { "{folder}/{log_name}.{half}" }

fn end_file(folder: Path) -> Path { "{folder}/{log_name}.end" }

// Fails unless the folder has a sound book, or has none and `may_start` one. This has to come
// before the journal is opened for a change, which may rewrite it.
pub fn check(folder: Path, may_start: Bool = false) {
  match verdict_on(folder) {
    :sound => {}
    :never_started => if not may_start { fail no_book(folder) }
    :emptied => fail bad_copy(folder, "its entries")
    :lost_half(half) => fail bad_copy(folder, "journal.{half}")
    :out_of_date => fail bad_copy(folder, "entries, as a file is out of date")
  }
}

pub fn no_book(folder: Path) -> error.Error {
  error.other("there's no book in {folder}. Adding a bond starts one")
}

fn bad_copy(folder: Path, lost: LogLine) -> error.Error {
  error.other("the book in {folder} has lost {lost}. Copy it again, or restore a backup")
}

type Verdict = sound | never_started | emptied | lost_half(Int) | out_of_date

// Both halves are made before either is written to, and journal.end comes after that.
fn verdict_on(folder: Path) -> Verdict {
  sizes = [0, 1].map(half => io.stat(half_file(folder, half))?.size)
  if sizes.all(size => (size else 0) == 0) {
    return if io.exists(end_file(folder)) { :emptied } else { :never_started }
  }

  if sizes.find(none) is some(half) { return :lost_half(half) }
  if is_out_of_date(folder) { :out_of_date } else { :sound }
}

// Whether a copy has files of different ages, and has lost entries by that.
fn is_out_of_date(folder: Path) -> Bool {
  starts = [0, 1].map(half => start_of(half_file(folder, half)))

  // A book has one spare at a time. These are from either side of a crash, and hold no entries.
  if starts.all(start => is_spare(start)) { return true }

  // A power cut can leave a sound book with no ending, and there's then nothing to compare.
  ending = read_ending(folder) else return false

  editions = starts.filter_map(start => edition_in(start))
  match editions.max_by(edition => edition.number) {
    // The ending tells of an edition, and neither half has one.
    none => true

    // server/wal itself holds the journal to an ending of the same edition.
    some(newest) if newest == ending.edition => false

    // The journal is from before the ending, or from a copy that has gone its own way.
    some(newest) if newest.number <= ending.edition.number => true

    // A run that made a newer edition and then crashed leaves this too, but with no entry lost.
    some(_) => count_entries(folder) < ending.entries
  }
}

fn read_ending(folder: Path) -> Ending? {
  file = end_file(folder)
  if io.exists(file) { ending_in(start_of(file)) } else { none }
}

fn count_entries(folder: Path) -> Int {
  var count = 0
  wal.read(folder, log_name, _ => {
    count += 1
    true
  })

  count
}

// The rest of this file reads the lines by which server/wal says how old its files are. It has no
// call for them, so scenes/bad_copies.tests will fail if a later Stet changes them.

// After a crash, server/wal copies the journal from one half to the other, which makes a new
// edition. Editions are numbered from 1. `copied_bytes` is how long this one was when it was made.
data Edition { number: Int, copied_bytes: Int }

// What journal.end says of the journal, as the last command that wrote it left it.
data Ending { edition: Edition, entries: Int }

// A file's first line is within this many bytes.
const start_size = 128

fn start_of(file: Path) -> List<u8> {
  var start = List.filled(start_size, u8(0))
  start.truncate(io.open(file).read_at(0, edit start))
  start
}

// The first line of a file, less its checksum. It's none if that's damaged or was never finished.
fn first_line(start: [u8]) -> [u8]? {
  (line, some(_)) = start.trim_start().cut('\n') else return none
  (checksum, some(rest)) = line.cut(' ') else return none
  if checksum.to_int() == Int(crc.crc32c(0, rest)) { rest } else { none }
}

fn numbers_in(line: [u8]) -> List<Int> { line.words().filter_map(word => word.to_int()) }

// Whether journal.0 or journal.1 is the spare, which holds no entries, from the start of that file.
fn is_spare(start: [u8]) -> Bool { start.starts_with("\n{"-".repeat(62)}\n") }

// The edition in journal.0 or journal.1. The spare has none.
fn edition_in(start: [u8]) -> Edition? {
  line = try first_line(start)

  // The first edition began as just this line, which has 15 bytes with its checksum.
  if line == "1 " { return Edition { number: 1, copied_bytes: 15 } }
  [number, copied_bytes] = numbers_in(try line.strip_prefix("#")) else return none
  Edition { number, copied_bytes }
}

// Reads journal.end. Its count of records includes one of the library's own.
fn ending_in(start: [u8]) -> Ending? {
  [_, records, number, copied_bytes] = numbers_in(try first_line(start)) else return none
  Ending { edition: Edition { number, copied_bytes }, entries: records - 1 }
}
