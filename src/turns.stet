// Gives commands their turns with a book, in the order that they came.
//
// The lock on the folder is what keeps commands apart, but it serves waiters in no order. So one
// that has to wait keeps a ticket in the folder, and lets those whose tickets it found go first.
// Tickets only decide the order: if one is lost or can't be made, the book is just as safe.
import codec
import error
import io
import tasks

const ticket_prefix = "journal.waiting."

// A waiter looks this often to see if it's next, and touches its ticket.
const look_every = 10ms

// One that hasn't for this long is suspended or can't print, and is passed.
const stalled_after = 3s

const says_so_after = 10s

// Its owner keeps `file` locked, so a ticket that isn't locked is a killed command's.
type Ticket { path: Path, file: io.File }

// Waits for the commands that came earlier, and locks the folder. Shared turns run side by side.
pub fn wait_for_turn(folder: Path, shared: Bool) -> io.Lock {
  // These are listed before our own ticket is made, so no two commands can wait for each other.
  var ahead = io.list_names(folder).filter(name => name.starts_with(ticket_prefix))
  var ticket: Ticket? = none, has_said_so = false
  began = Clock.monotonic()
  loop {
    while ahead.last() is some(name) and not is_waiting("{folder}/{name}") { _ = ahead.pop() }
    if ahead.is_empty() and try_lock(folder, shared) is some(lock) {
      if ticket is some(own) { throw_away(own.path) }
      return lock
    }

    // A report may be on a disk that's full or read-only, and then it waits with no ticket.
    keep_place(folder, edit ticket) catch _ {}

    if not has_said_so and Clock.monotonic() - began > says_so_after {
      Log.line(
        "waiting for the lock on {folder}/: other commands have it, or are ahead of this one"
      )
      has_said_so = true
    }

    if tasks.sleep(look_every) is not :woke {
      fail error.other("the wait for the book was stopped")
    }
  }
}

fn try_lock(folder: Path, shared: Bool) -> io.Lock? {
  io.lock("{folder}/", 0s, shared: shared) catch io.Error { reason: :busy, .. } { none }
}

fn keep_place(folder: Path, edit ticket: Ticket?) {
  if ticket is some(own) {
    own.file.resize(if own.file.size() == 0 { 1 } else { 0 })
    return
  }

  path: Path = "{folder}/{ticket_prefix}{codec.hex(Random.bytes(16))}"
  file = io.create_new(path, replacing: none)
  file.lock(0s)

  // Until it was locked, another command could take it for a killed one's, and remove it.
  if io.exists(path) { ticket = Ticket { path, file } }
}

// Whether a ticket's owner is still waiting. It removes a killed command's ticket.
fn is_waiting(ticket: Path) -> Bool {
  file = io.open(ticket) catch io.Error { reason: :missing | :denied, .. } { return false }
  file.lock(0s, shared: true) catch io.Error { reason: :busy, .. } {
    return Clock.now() - file.stat().modified.moment() < stalled_after
  }

  throw_away(ticket)
  false
}

// If it can't be removed, it blocks nothing once it's unlocked.
fn throw_away(ticket: Path) {
  io.remove(ticket, durable: false) catch _ {}
}
