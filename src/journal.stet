// Keeps a book in a folder, as a write-ahead log of its entries. The log is the book's history, so
// no checkpoint ever replaces it, and every command replays all of it.
import bytes
import error
import io
import system
import tasks
import server/wal
import ./books { Book }
import ./copies { log_name }
import ./entries { Entry, Request }
import ./turns

fn replay_record(edit book: Book, record: [u8], visit: fn(Entry)) -> Bool {
  // A record that can't be read, or that the book rejects, is never passed over.
  claim if result {
    bytes.try_decode<Entry>(record) is some(entry) and entries.replay(entry: entry) returned true
  }

  entry = bytes.try_decode<Entry>(record) else return false
  visit(entry)
  entries.replay(edit book, entry)
}

// Waits for a turn with the book. Its files can only be judged once that has come.
fn lock_book(folder: Path, shared: Bool = false) -> io.Lock {
  if not io.exists(folder) { fail copies.no_book(folder) }
  turns.wait_for_turn(folder, shared)
}

// Replays the journal without changing it, and passes each entry to `visit` on the way.
pub fn read_book(folder: Path, visit: fn(Entry)) -> Book {
  // Printing waits for a reader, who may be waiting for the book. That goes for `visit` too.
  claim never uses Stdout
  claim never uses Log except [lock_book]

  _lock = lock_book(folder, shared: true)
  copies.check(folder)

  // A run that was killed may have left its last entry unsynced. What's shown has to last.
  for half in 0..2 { io.sync(copies.half_file(folder, half)) }

  var book = Book.new()
  wal.read(folder, log_name, record => replay_record(edit book, record, visit))
  book
}

// Returns once the record with this number, and all before it, are on disk.
fn wait_for_disk(number: Int) {
  if not wal.wait_synced(number) {
    fail error.other("the disk didn't confirm the journal. It's safe to run the command again")
  }
}

fn save(entry: Entry) {
  claim if succeeds {
    last wal.write(record: bytes.encode(entry)) returned number
      and wal.wait_synced(number) returned true
  }

  number = wal.write(bytes.encode(entry)) catch e {
    fail error.other("the journal can't be written: {e}")
  }

  wait_for_disk(number)
}

// The book after a request, and whether there was anything to do.
pub data Done { book: Book, has_changed: Bool }

// What server/wal logs while the book is held, such as that it has started one, kept for later.
pub shared type Messages { pub readonly lines: List<LogLine> }

pub fn Messages.new() -> Messages { Messages { lines: [] } }

Messages is Log {
  fn line(edit self, line: LogLine) { @lines.push(line) }
  fn record(edit self, record: system.LogRecord) { @lines.push(record.text()) }
  fn is_enabled(self, _level: system.LogLevel) -> Bool { true }
}

// Carries out a request, once other commands have finished with the book. Each entry is reported
// when it's on disk.
pub fn carry_out(
  folder: Path,
  request: Request,
  edit messages: Messages,
  report: fn(Entry),
) -> Done {
  // Printing waits for a reader, who may be waiting for the book. That goes for `report` too.
  // What server/wal logs goes to `messages`.
  claim never uses Stdout
  claim never uses Log except [lock_book, wal.open_existing, wal.run_writer, wal.Wal]

  // It journals only what was asked for, so an accrual goes no further than its date.
  claim before save(entry) { request.calls_for(entry) }

  // What's journaled is the change that was just made, and only once. Any other would stop replay.
  claim before save(entry) {
    last entries.advance returned some(made)
      and made == entry
      and after save returned _ { entries.advance called }
  }

  // It goes on until the book has all that was asked for, and each change on the way is saved.
  claim if succeeds {
    last entries.advance(_, asked) returned none and asked == request
  }

  claim if succeeds {
    after entries.advance returned some(entry) { save(entry) returned _ }
  }

  // Nothing is refused or called a repeat on the word of an entry that a crash could take back.
  claim before entries.advance(_, _) {
    last wal.last_seq returned number and wal.wait_synced(number) returned true
  }

  may_start = request is :add_bond(_, _)
  if may_start { io.make_folders(folder) }
  _lock = lock_book(folder)
  copies.check(folder, may_start)

  // The book changes just before its entry is saved. That's safe because a failure drops the book.
  var book = Book.new(), has_changed = false
  with Log = edit messages {
    var log =
      wal.open_existing(folder, log_name, record => replay_record(edit book, record, _ => {}))
    log.disable_checkpoints()

    // Unlike a BlockingLog, the writer notes the log's length as it ends, so a copy of the journal
    // that was cut short is noticed.
    with wal.Wal = edit log {
      tasks.cancel_when(
        () => {
          // A run that was killed may have left its last entry unsynced.
          wait_for_disk(wal.last_seq())
          while entries.advance(edit book, request) is some(entry) {
            save(entry)
            report(entry)
            has_changed = true
          }
        },
        () => wal.run_writer(dump: _ => false, can_replay: _ => false),
      )
    }
  }

  Done { book, has_changed }
}
