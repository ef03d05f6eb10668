// These journals have sound checksums, so only replay can tell that they're wrong.
import system { FakeDisk }
import ./model { Run }

with Fs, Disk, FileInfo, FileControl = FakeDisk.new()

// Two positions over three days. The last entry is the third day.
fn sound_entries() -> List<Entry> {
  Run([:buy(:fifteenth, 100_000, 0), :buy(:quarterly, 777_777, 0), :accrue(2)]).journal
}

fn write_journal(records: [List<u8>]) {
  io.make_folders("book")
  var log = wal.open_blocking("book", log_name, _ => true)
  for record in records { log.append(record) }
}

fn encoded(journal: [Entry]) -> List<List<u8>> { journal.map(entry => bytes.encode(entry)) }

const next_day = Request.accrue_through(model.model_date(3))

fn expect_rejected() {
  expect read_book("book", _ => {}) fails
  expect carry_out("book", next_day, _ => panic("nothing may be posted")) fails
}

test "a sound journal is accepted" {
  write_journal(encoded(sound_entries()))
  expect read_book("book", _ => {}).accrued_through == model.model_date(2).day_number()
  expect carry_out("book", next_day, _ => {}).has_changed
}

type Slip = lost | doubled | extra | amount | face | residue | bond

test "a journal whose last day has a wrong posting is rejected" {
  var journal = sound_entries()
  :day(day) = edit journal[journal.size - 1] else panic("that's a day")
  (name, posting) = day.postings[0]
  match each(Slip.all) {
    :lost => _ = day.postings.remove(0)
    :doubled => day.postings.push((name, posting))
    :extra => day.postings.push(("annual", posting))
    :amount => day.postings[0].1.amount += 0.01
    :face => day.postings[0].1.face += 0.01
    :residue => day.postings[0].1.residue += 1
    :bond => day.postings[0].0 = "annual"
  }

  write_journal(encoded(journal))
  expect_rejected()
}

test "a journal that ends with a record that isn't an entry is rejected" {
  write_journal(encoded(sound_entries()) + [copy "not an entry".bytes])
  expect_rejected()
}
