// Keeps a book in a folder, as a write-ahead log of its entries. The log is the book's history, so
// no checkpoint ever replaces it, and every command replays all of it.
import bytes
import error
import io
import system
import tasks
import server/wal
import ./books { Book, Entry, Refusal }
import ./copies { log_name }
import ./entries { Request }
import ./turns

fn replay_record(edit book: Book, record: [u8], visit: fn(Entry)) -> Bool {
  // A record that can't be read, or that the book rejects, is never passed over.
  claim if result {
    bytes.try_decode<Entry>(record) is some(entry) and entries.replay(entry: entry) returned true
  }

  entry = bytes.try_decode<Entry>(record) else return false
  visit(entry)
  entries.replay(edit book, entry)
}

// Waits for a turn with the book. Its files can only be judged once that has come.
fn lock_book(folder: Path, shared: Bool = false) -> io.Lock {
  if not io.exists(folder) { fail copies.no_book(folder) }
  turns.wait_for_turn(folder, shared)
}

// Replays the journal without changing it, and passes each entry to `visit` on the way.
pub fn read_book(folder: Path, visit: fn(Entry)) -> Book {
  // Printing waits for a reader, who may be waiting for the book. That goes for `visit` too.
  claim never uses Stdout
  claim never uses Log except [lock_book]

  _lock = lock_book(folder, shared: true)
  copies.check(folder)

  // A run that was killed may have left its last entry unsynced. What's shown has to last.
  for half in 0..2 { io.sync(copies.half_file(folder, half)) }

  var book = Book.new()
  wal.read(folder, log_name, record => replay_record(edit book, record, visit))
  book
}

// Returns once the record with this number, and all before it, are on disk.
fn wait_for_disk(number: Int) {
  if not wal.wait_synced(number) {
    fail error.other("the disk didn't confirm the journal. It's safe to run the command again")
  }
}

fn save(entry: Entry) {
  claim if succeeds {
    last wal.write(record: bytes.encode(entry)) returned number
      and wal.wait_synced(number) returned true
  }

  number = wal.write(bytes.encode(entry)) catch e {
    fail error.other("the journal can't be written: {e}")
  }

  wait_for_disk(number)
}

fn lock_to_change(folder: Path, may_start: Bool) -> io.Lock {
  if may_start { io.make_folders(folder) }
  lock = lock_book(folder)
  copies.check(folder, may_start)
  lock
}

// Makes each change that a request calls for, and passes its entry to `saved` once it's on disk.
// The book changes just before that, so it mustn't be used after a failure.
fn save_changes(edit book: Book, request: Request, saved: fn(Entry)) {
  // A run that was killed may have left its last entry unsynced.
  wait_for_disk(wal.last_seq())
  while entries.advance(edit book, request) is some(entry) {
    save(entry)
    saved(entry)
  }
}

// Keeps what server/wal logs while the book is held.
shared type Messages { lines: List<LogLine> = [] }

Messages is Log {
  fn line(edit self, line: LogLine) { @lines.push(line) }
  fn record(edit self, record: system.LogRecord) { @lines.push(record.text()) }
  fn is_enabled(self, _level: system.LogLevel) -> Bool { true }
}

// All that came of a request, for the caller to print now that the book is free again.
pub data Receipt {
  messages: List<LogLine>,  // from server/wal, such as that it has started a book
  announced: Text,          // of each entry that's on disk, even if the rest of the request failed
  outcome: Outcome,
}

pub type Outcome =
  | changed
  | repeated(Book)  // The book already had all that was asked for.
  | refused(Refusal)
  | failed(error.Error)

spec fn Outcome.is_success(self) -> Bool { self is :changed | :repeated(_) }

// Carries out a request, once other commands have finished with the book. `announce` words each
// entry when it's on disk, so that a long accrual needn't keep its entries.
pub fn carry_out(folder: Path, request: Request, announce: fn(Entry) -> Text) -> Receipt {
  // Printing waits for a reader, who may be waiting for the book. That goes for `announce` too.
  // What server/wal logs goes in the receipt.
  claim never uses Stdout
  claim never uses Log except [lock_book, wal.open_existing, wal.run_writer, wal.Wal]

  // It journals only what was asked for, so an accrual goes no further than its date.
  claim before save(entry) { request.calls_for(entry) }

  // What's journaled is the change that was just made, and only once. Any other would stop replay.
  claim before save(entry) {
    last entries.advance returned some(made)
      and made == entry
      and after save returned _ { entries.advance called }
  }

  // It goes on until the book has all that was asked for, and each change on the way is saved.
  claim if result.outcome.is_success() {
    last entries.advance(_, asked) returned none and asked == request
  }

  claim if result.outcome.is_success() {
    after entries.advance returned some(entry) { save(entry) returned _ }
  }

  // Nothing is refused or called a repeat on the word of an entry that a crash could take back.
  claim before entries.advance(_, _) {
    last wal.last_seq returned number and wal.wait_synced(number) returned true
  }

  var messages = Messages {}, announced = ""
  outcome: Outcome = {
    _lock = lock_to_change(folder, may_start: request is :add_bond(_, _))
    var book = Book.new()
    with Log = edit messages {
      var log =
        wal.open_existing(folder, log_name, record => replay_record(edit book, record, _ => {}))
      log.disable_checkpoints()

      // Unlike a BlockingLog, the writer notes the log's length as it ends, so a copy of the
      // journal that was cut short is noticed.
      with wal.Wal = edit log {
        tasks.cancel_when(
          () => save_changes(edit book, request, entry => announced.add("{announce(entry)}\n")),
          () => wal.run_writer(dump: _ => false, can_replay: _ => false),
        )
      }
    }

    if announced.is_empty() { :repeated(book) } else { :changed }
  } catch e {
    match e {
      Refusal(refusal) => :refused(refusal)
      else => :failed(error.other("{e}"))
    }
  }

  Receipt { messages: messages.lines, announced, outcome }
}
