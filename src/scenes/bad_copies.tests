// Books whose files are damaged, missing or of different ages, and sound ones that mustn't be taken
// for those.
import server/scenarios {
  CommandResult, power_loss, read_file_bytes, remove_file, run_command, set_disk_fault,
  start_command, wait, write_file,
}
import ../main { Action, add_a, book_files, buy_a, files_in, output, posted, start_book, with_tool }
import ./old_books { restore_old_book }

test "a journal that's damaged or cut short is refused, and left as it is" with scenarios {
  with_tool(() => {
    start_book()
    var journal = read_file_bytes("book/journal.0") else panic("there's a journal")
    at = journal.find_bytes("t2") else panic("the trade is there")
    if each(true, false) { journal[at] = 'u' } else { journal.truncate(at) }
    write_file("book/journal.0", journal)

    for command in [Action.report.command, Action.accrual.command] {
      ran = run_command(command)
      expect ran.exit_code == 3 and ran.stdout == ""
    }

    expect read_file_bytes("book/journal.0") == journal
  })
}

test "a book that has lost a file isn't taken for no book" with scenarios {
  with_tool(() => {
    start_book()
    remove_file("book/journal.0")
    for command in [Action.report.command, Action.accrual.command] {
      expect run_command(command) == CommandResult {
        exit_code: 3,
        stderr: "accrual: the book in book has lost journal.0. Copy it again, or restore a backup\n",
      }
    }
  })
}

test "a copy of a book that stopped partway through the first file takes no change" with scenarios {
  with_tool(() => {
    start_book()
    journal = read_file_bytes("book/journal.0") else panic("there's a journal")
    at = journal.find_bytes("t2") else panic("the trade is there")
    write_file("copy/journal.0", journal[..at])

    ran = run_command("--book copy {Action.accrual.command}")
    expect ran.exit_code == 3 and ran.stdout == ""
  })
}

test "a book whose journal has been emptied isn't started afresh" with scenarios {
  with_tool(() => {
    start_book()
    for half in 0..2 { write_file("book/journal.{half}", "") }
    for command in ["postings A", add_a] { expect run_command(command).exit_code == 3 }
  })
}

// What a copy that went wrong can do to a file.
type Copied = whole | cut_short | empty | missing

fn copy_file(name: Str, folder: Str, copied: Copied) {
  contents = read_file_bytes("book/{name}") else panic("the book has {name}")

  // A file may be padded after its last line.
  used = contents.find_last('\n') else panic("{name} has a line")
  match copied {
    :whole => write_file("{folder}/{name}", contents)
    :cut_short => write_file("{folder}/{name}", contents[..used / 2])
    :empty => write_file("{folder}/{name}", "")
    :missing => {}
  }
}

type Verdict = sound | refused | cannot_tell

// The entries are in one of journal.0 and journal.1, and the other is a spare.
table verdict_on(entries: Copied, spare: Copied, end: Copied) -> Verdict {
  // This is also how a book looks before its first bond.
  :empty or :missing | :empty or :missing | :missing => :cannot_tell
  _                  | :missing           | _        => :refused
  :whole             | _                  | _        => :sound
  :cut_short         | _                  | :whole   => :refused
  // This is also how a book looks after a crash.
  :cut_short         | _                  | _        => :cannot_tell
  _                  | _                  | _        => :refused
}

fn expect_refused(folder: Str) {
  before = files_in(folder)
  for command in [
    "postings A",
    "trades A",
    add_a,
    buy_a,
    Action.late_cancellation.command,
    Action.rate_fix.command,
    Action.accrual.command,
  ] {
    ran = run_command("--book {folder} {command}")
    expect ran.exit_code == 3 and ran.stdout == "" and not ran.stderr.contains("there's no book")
    expect files_in(folder) == before
  }
}

test "every command refuses a bad copy of a book, and leaves it as it is" with scenarios {
  (has_entries, is_spare) = each(("journal.0", "journal.1"), ("journal.1", "journal.0"))
  with_tool(() => {
    if has_entries == "journal.0" { start_book() } else { restore_old_book() }
    _ = output(add_a)
    report = output("postings A")

    for entries in Copied.all {
      for spare in Copied.all {
        for end in Copied.all {
          folder = "{entries}-{spare}-{end}"
          copy_file(has_entries, folder, entries)
          copy_file(is_spare, folder, spare)
          copy_file("journal.end", folder, end)
          match verdict_on(entries, spare, end) {
            :sound => {
              expect output("--book {folder} {add_a}") == "A is already in the book\n"
              expect output("--book {folder} postings A") == report
            }
            :refused => expect_refused(folder)
            :cannot_tell => {}
          }
        }
      }
    }
  })
}

// Kills a long accrual when it has posted a few days.
fn crash(folder: Str = "book") {
  set_disk_fault(:slow(10ms))
  accrual = start_command("--book {folder} accrue 2030-01-01 --ahead")
  wait(300ms)
  expect accrual.exit_code() is none
  accrual.signal(:kill)
  _ = accrual.wait_for_exit(1s)
  set_disk_fault(:ok)
}

fn copy_files(names: [Text], folder: Str) {
  for name in names { copy_file(name, folder, :whole) }
}

fn expect_out_of_date(folder: Str) {
  expect_refused(folder)
  for command in ["trades A", add_a] {
    said = run_command("--book {folder} {command}").stderr.lower_ascii()
    expect said.contains("copy it again") and said.contains("restore a backup")
  }
}

test "a copy that was only partly refreshed is refused, though crashes came between"
    with scenarios {
  (crashes, refreshed) = each((2, book_files[1..]), (1, book_files[2..]))
  with_tool(() => {
    for command in [add_a, buy_a] { _ = output(command) }
    copy_files(book_files, "copy")
    for number in 0..crashes {
      crash()
      _ = output("buy A 500 --settles 2020-04-16 --ref late{number} --late")
    }

    _ = output(Action.rate_fix.command)
    copy_files(refreshed, "copy")
    expect_out_of_date("copy")
  })
}

test "a copy with the spare files of two ages is refused, even with no journal.end" with scenarios {
  with_tool(() => {
    for command in [add_a, buy_a] { _ = output(command) }
    copy_files(["journal.1"], "copy")
    crash()
    _ = output(Action.rate_fix.command)
    copy_files(["journal.0"], "copy")
    expect_out_of_date("copy")
  })
}

test "a copy that has gone its own way doesn't pass for the book whose journal.end it has"
    with scenarios {
  // The copy has had fewer crashes than the book, as many or more, and it may have more entries.
  (crashes, accrued_through) = each((0, "2021-06-30"), (1, "2021-06-30"), (2, "2020-12-31"))
  with_tool(() => {
    for command in [add_a, buy_a] { _ = output(command) }
    copy_files(book_files, "copy")
    for _ in 0..crashes { crash("copy") }
    _ = output("--book copy accrue {accrued_through}")

    _ = output(Action.rate_fix.command)
    crash()
    _ = output("accrue 2021-01-31")
    copy_files(["journal.end"], "copy")
    expect_out_of_date("copy")
  })
}

test "whatever fails as a crashed book is recovered, it isn't taken for a bad copy" with scenarios {
  set_time_limit(120s)
  with_tool(() => {
    start_book()
    crash()
    days = posted("A")
    _ = simulate(() => run_command(Action.new_bond.command))
    if each(true, false) { power_loss() }

    expect posted("A") == days
    _ = output(Action.new_bond.command)
    expect posted("A") == days
  })
}

// What can happen to a book between two backups.
type Event = trade | repeat | crash | power_cut
type Events = List<Event> where it.size <= 5

// `known` is what the reports showed.
data Backup { files: List<List<u8>?>, known: Text }

fn reports_on(folder: Str) -> Text {
  output("--book {folder} trades A") + output("--book {folder} postings A")
}

fn back_up() -> Backup {
  Backup { files: files_in("book"), known: reports_on("book") }
}

// Starts a book, and backs it up then and after each event.
fn backups_after(events: [Event]) -> List<Backup> {
  for command in [add_a, buy_a] { _ = output(command) }
  var backups: List<Backup> = [back_up()]
  for number, event in events {
    match event {
      :trade => _ = output("buy A 500 --settles 2020-04-16 --ref late{number} --late")
      :repeat => _ = output(buy_a)
      :crash => crash()
      :power_cut => power_loss()
    }

    backups.push(back_up())
  }

  backups
}

test "a copy with files of any ages is refused, or has all that its journal.end tells of" (
  events: Events,
  mixes: [[u8; 3]; 4],
) with scenarios {
  set_time_limit(120s)
  with_tool(() => {
    backups = backups_after(events)
    for number, mix in mixes {
      folder = "mix{number}"
      ages = mix.map(age => Int(age) % backups.size)
      for file, age in ages {
        if backups[age].files[file] is some(contents) {
          write_file("{folder}/{book_files[file]}", contents)
        }
      }

      if run_command("--book {folder} trades A").exit_code != 0 {
        expect_out_of_date(folder)
        continue
      }

      // A power cut can put journal.end back as it was, or leave it empty, when it tells of
      // nothing.
      end = backups[ages[2]].files[2]
      written_at = backups.find_where(backup => backup.files[2] == end or end?.size == 0)
      known = reports_on(folder)
      expect backups[written_at else panic("it's from a backup")..].any(
        backup => backup.known == known
      )
      expect output("--book {folder} {buy_a}") == "t1 is already booked\n"
      expect reports_on(folder) == known
    }
  })
}

test "a whole copy of any age opens, and goes on" (events: Events) with scenarios {
  set_time_limit(120s)
  with_tool(() => {
    for number, backup in backups_after(events) {
      // It's restored over the book, whose files are newer.
      for file, contents in backup.files { write_file("book/{book_files[file]}", contents else []) }
      expect reports_on("book") == backup.known
      _ = output("buy A 1 --settles 2030-01-02 --ref new{number}")
      expect output("trades A").contains("new{number}")
    }
  })
}
