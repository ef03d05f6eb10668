// Commands that run at once. test/turns.py has the cases that need real pipes and signals.
import io
import server/scenarios {
  HostProcess, check_concurrent, main_host, set_disk_fault, start_command, wait,
}
import ../main { Action, add_a, book_files, buy_a, output, read_all, start_book, with_tool }

// Each of the first actions, with each of the second.
fn pairs_of(firsts: [Action], seconds: [Action]) -> List<(Action, Action)> {
  firsts.flat_map(first => seconds.map(second => (first, second)))
}

const everyday: List<Action> = [:new_bond, :sale, :rival_sale, :accrual, :report]

const pairs_at_once = pairs_of(everyday, everyday)
  + pairs_of([:late_sale, :late_cancellation], [:late_sale, :late_cancellation, :accrual])
  + pairs_of([:rate_fix], [:rate_fix, :rival_rate_fix, :same_bond, :late_sale, :accrual])

test "two commands at once act as if one ran after the other" with scenarios {
  set_time_limit(120s)
  (first, second) = each(pairs_at_once)
  with_tool(() => {
    start_book()
    check_concurrent(first.command, second.command, reads: read_all)
  })
}

test "a command that runs as the book is started never finds it half made" with scenarios {
  other = each(add_a, Action.new_bond.command, buy_a, "postings A")
  with_tool(() => check_concurrent(add_a, other, reads: read_all))
}

test "a change gets its turn while reports overlap" with scenarios {
  with_tool(() => {
    start_book()

    // A report now takes a second, and one begins every 300 ms.
    set_disk_fault(:slow(500ms))
    var reports: List<HostProcess> = [start_command("trades A")]
    wait(300ms)
    sale = start_command(Action.sale.command)
    for _ in 0..30 {
      wait(300ms)
      reports.push(start_command("trades A"))
    }

    expect sale.exit_code() == 0
    for number, report in reports {
      expect report.wait_for_exit(1m) == 0 and report.stdout().contains("t3") == (number > 0)
    }
  })
}

type Arrival = change | report | killed_change | killed_report
type Arrivals = List<Arrival> where it.size <= 8

fn numbered_buy(number: Int) -> Text { "buy A 1 --settles 2020-06-01 --ref n{number}" }

test "commands take their turns in the order they came, and a killed one blocks nothing" (
  first_is_report: Bool,
  arrivals: Arrivals,
) with scenarios {
  set_time_limit(120s)
  with_tool(() => {
    start_book()
    var listed = output("trades A")

    // The first command has the book until all the others have come.
    set_disk_fault(:slow(500ms))
    var waiting: List<(HostProcess, Text)> = []
    first = start_command(if first_is_report { "trades A" } else { Action.new_bond.command })
    for number, arrival in arrivals {
      wait(50ms)
      is_change = arrival is :change | :killed_change
      command = start_command(if is_change { numbered_buy(number) } else { "trades A" })
      wait(50ms)
      trade = "n{number}: buy 1.00 of A, settling 2020-06-01\n"
      match arrival {
        :change => {
          waiting.push((command, "booked {trade}"))
          listed.add(trade)
        }
        :report => waiting.push((command, listed))
        :killed_change | :killed_report => command.signal(:kill)
      }
    }

    expect first.wait_for_exit(1m) == 0
    for (command, expected) in waiting {
      expect command.wait_for_exit(1m) == 0 and command.stdout() == expected
    }

    // Nothing is left to hold up the next command, or to clutter the folder.
    set_disk_fault(:ok)
    expect start_command("trades A").wait_for_exit(100ms) == 0
    expect main_host().run_function(() => io.list_names("book")) == book_files
  })
}

test "reports run side by side, even after waiting for a change" with scenarios {
  with_tool(() => {
    start_book()
    set_disk_fault(:slow(500ms))
    sale = start_command(Action.sale.command)
    wait(100ms)
    reports = List.filled_by(8, _ => start_command("trades A"))
    expect sale.wait_for_exit(1m) == 0

    // Each takes a second.
    wait(1.5s)
    expect reports.all(report => report.exit_code() == 0)
  })
}

test "a report that can't make a ticket still waits its turn" with scenarios {
  with_tool(() => {
    start_book()
    lock = main_host().run_function(() => io.lock("book/"))
    set_disk_fault(:full)
    report = start_command("trades A")
    expect report.wait_for_exit(11s) is none
    expect report.stderr().starts_with("waiting for the lock on book/")

    _ = take lock
    expect report.wait_for_exit(1s) == 0 and report.stdout().starts_with("t1: ")
  })
}
