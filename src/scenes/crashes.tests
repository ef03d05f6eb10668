// Commands that are cut short by a kill, a power loss, a failing disk or output that's closed.
import server/scenarios {
  check_all_or_nothing, main_host, power_loss, run_command, set_disk_fault, start_command,
}
import ../main { Action, add_a, buy_a, output, posted, read_all, start_book, with_tool }

test "whatever fails, a day is posted for all positions or for none" with scenarios {
  with_tool(() => {
    start_book()

    // journal.end only says how long the log is at least, so it may lag after a failure.
    check_all_or_nothing(Action.accrual.command, reads: read_all, ignored_files: [
      "book/journal.end",
    ])
  })
}

test "whatever fails in a run over several days, repeating it gives the same postings"
    with scenarios {
  with_tool(() => {
    start_book()
    interrupted = simulate(() => run_command("accrue 2020-05-16"))
    seen = output("postings B")
    power_loss()

    // Nothing that was announced or shown is taken back.
    expect output("postings B") == seen
    for line in interrupted.stdout.lines() {
      expect seen.contains("\n{line["accrued ".size..][..10]} ")
    }

    _ = output("accrue 2020-05-16")
    expect posted("A") == ["0.33", "0.33", "0.34", "0.32", "0.32"]
    expect posted("B") == ["0.90", "0.91", "0.90", "0.90"]
  })
}

test "whatever fails, a trade that's sent again is booked once" with scenarios {
  with_tool(() => {
    start_book()
    interrupted = simulate(() => run_command(Action.purchase.command))
    if each(true, false) { power_loss() }

    again = output(Action.purchase.command)
    if interrupted.stdout != "" { expect again == "t3 is already booked\n" }
    power_loss()

    _ = output(Action.accrual.command)
    expect posted("A") == ["0.33", "0.33", "1.34"]
  })
}

test "whatever fails, a late change has all of its corrections or isn't made" with scenarios {
  action = each(Action.late_sale, :late_cancellation, :rate_fix)
  with_tool(() => {
    start_book()
    _ = output("accrue 2020-05-16")
    check_all_or_nothing(action.command, reads: ["postings A", "trades A"], ignored_files: [
      "book/journal.end",
    ])
  })
}

test "whatever fails, a late change that's sent again is corrected once" with scenarios {
  (action, cause, if_done, first, second, in_all) = each(
    (Action.late_sale, "t3", "t3 is already booked\n", "-0.40", "-0.39", "0.85"),
    (Action.late_cancellation, "t1", "t1 is already cancelled\n", "-1.00", "-0.64", "0.00"),
    (Action.rate_fix, "rate 6%", "A already pays 6%\n", "-0.50", "-0.32", "0.82"),
  )

  with_tool(() => {
    start_book()
    _ = output("accrue 2020-05-16")
    interrupted = simulate(() => run_command(action.command))
    if each(true, false) { power_loss() }

    again = output(action.command)
    if interrupted.stdout != "" { expect again == if_done }
    power_loss()

    expect output("postings A").lines()[8..] == [
      "correction 2020-05-17 for {cause}, period from 2020-04-15: {first}",
      "correction 2020-05-17 for {cause}, period from 2020-05-15: {second}",
      "total with corrections: {in_all}",
    ]
  })
}

test "whatever fails as a book is started, it can be started again" with scenarios {
  with_tool(() => {
    interrupted = simulate(() => run_command(add_a))
    if each(true, false) { power_loss() }

    again = output(add_a)
    if interrupted.stdout != "" { expect again == "A is already in the book\n" }
    power_loss()
    _ = output(buy_a)
  })
}

test "a book that couldn't be started on a full disk can be once there's room" with scenarios {
  room = each(0, 1, 15, 64, 79, 100, 4096)
  with_tool(() => {
    main_host().edit_disk(disk => { disk.free_bytes = room })
    first = run_command(add_a)
    main_host().edit_disk(disk => { disk.free_bytes = 1_000_000 })
    expect output(add_a)
      == if first.stdout == "" { "added bond A\n" } else { "A is already in the book\n" }
  })
}

test "a full disk stops the accrual, but not a report" with scenarios {
  with_tool(() => {
    start_book()
    set_disk_fault(:full)
    ran = run_command("accrue 2020-12-31")
    expect ran.exit_code == 3 and ran.stderr.contains("the journal can't be written")
    expect posted("A").size == 2 + ran.stdout.lines().size

    set_disk_fault(:ok)
    _ = output("accrue 2020-12-31")
    expect posted("A").size == 234
  })
}

test "an accrual that can't print says so, and can be run again" with scenarios {
  with_tool(() => {
    start_book()
    accrual = start_command("accrue 2020-05-16")
    accrual.close_output()
    expect accrual.wait_for_exit(10s) == 3
    expect accrual.stderr().starts_with("accrual: \"standard output\": ")

    _ = output("accrue 2020-05-16")
    expect posted("A") == ["0.33", "0.33", "0.34", "0.32", "0.32"]
  })
}
