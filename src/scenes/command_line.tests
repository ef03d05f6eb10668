// What the command line accepts, and what it calls a usage error.
import server/scenarios { run_command }
import ../main { add_a, add_m, files_in, output, start_m, with_tool }

// Expects a wrong command line, whose message names this operand or option.
fn expect_wrong(command: Str, named: Str) {
  before = files_in("book")
  ran = run_command(command)
  expect ran.exit_code == 2 and ran.stdout == "" and ran.stderr.contains(named)
  expect files_in("book") == before
}

test "a value that's out of range is a usage error" with scenarios {
  with_tool(() => {
    _ = output(add_a)
    for face in ["0", "-1", "0.001", "1000000000000.01", "ten"] {
      expect run_command("buy A {face} --settles 2020-04-15 --ref t1").exit_code == 2
    }

    expect run_command("buy A 1 --settles 2020-02-30 --ref t1").exit_code == 2
    expect run_command("buy A 1 --settles 2020-04-15 --ref ''").exit_code == 2
    expect run_command("bond B --rate 100.1 --pays annual --matures 2030-05-15").exit_code == 2
  })
}

test "a rate that's out of range is a usage error" with scenarios {
  with_tool(() => {
    start_m("4.52")
    for rate in ["-1", "100.000001", "4.2500001", "4.25%", "four", "", "4.25 4.5"] {
      ran = run_command("rate M {rate}")
      expect ran.exit_code == 2 and ran.stdout == ""
    }

    expect output("rate M 4.52") == "M already pays 4.52%\n"
  })
}

test "a face amount that could be misread is a usage error" with scenarios {
  side = each("buy", "sell")
  with_tool(() => {
    expect output(add_m("6")) == "added bond M\n"
    for face in ["100.000", "1.23457E+06", "+5", ".5", "5.", "100,000", "' 5'", "''", "-.5", "５"] {
      expect_wrong("{side} M {face} --settles 2025-02-01 --ref t1", "FACE")
    }

    expect output("buy M 100000.5 --settles 2025-02-01 --ref t1")
      == "booked t1: buy 100000.50 of M, settling 2025-02-01\n"
    expect output("trades M") == "t1: buy 100000.50 of M, settling 2025-02-01\n"

    // A rate can still be written in those ways.
    for rate in ["6.000", "+6", "6.", ".6E+1"] {
      expect output("rate M {rate}") == "M already pays 6%\n"
    }
  })
}

// The cents that this spells, if it's digits, and then perhaps a point and one or two more.
fn plain_cents(text: Str) -> Int? {
  var cents = 0, places: Int? = none
  for at, c in text.bytes {
    if c == '.' and at > 0 and places is none {
      places = 0
    } else {
      cents = cents * 10 + Int(try c.to_digit(10))
      places = places.map(count => count + 1)
    }
  }

  match places {
    none => cents * 100
    some(1) => cents * 10
    some(2) => cents
    else => none
  }
}

test "of all short spellings, just the plain ones are booked, and for what they say"
    with scenarios {
  set_time_limit(120s)
  (side, first) = (each("buy", "sell"), each("0", "7", ".", "+", "e"))
  var faces: List<Text> = [first], at = 0
  while faces[at].size < 5 {
    for next in ["0", "7", ".", "e"] { faces.push(faces[at] + next) }
    at += 1
  }

  with_tool(() => {
    for command in [add_a, "buy A 100000000 --settles 2020-04-15 --ref t1"] { _ = output(command) }
    for face in faces {
      command = "{side} A {face} --settles 2020-04-15 --ref {face}"
      if plain_cents(face) is some(cents) and cents > 0 {
        amount = "{cents / 100}.{(cents % 100).zero_pad(2)}"
        expect output(command) == "booked {face}: {side} {amount} of A, settling 2020-04-15\n"
      } else {
        expect_wrong(command, "FACE")
      }
    }
  })
}

test "an option that's given twice is a usage error" with scenarios {
  with_tool(() => {
    expect output(add_m("6")) == "added bond M\n"
    expect_wrong("buy M 1 --settles 2025-02-01 --settles 2025-03-01 --ref z", "--settles")
    expect_wrong("bond N --rate 4.25 --rate=4.52 --pays monthly --matures 2030-01-01", "--rate")
    expect_wrong("--book book trades M --book book", "--book")

    // Every option of every command, with the same value each time.
    for (command, options) in [
      ("bond N", "--rate=1 --pays=annual --matures=2030-01-01"),
      ("rate M 5", ""),
      ("buy M 1", "--settles=2025-02-01 --ref=z --late"),
      ("sell M 1", "--settles=2025-02-01 --ref=y --late"),
      ("cancel y", "--late"),
      ("accrue 2025-02-01", "--ahead"),
      ("postings M", "--from=2025-02-01 --to=2025-02-01"),
      ("postings M", "--period=2025-02-01"),
      ("trades M", ""),
    ] {
      once = "--book=book {command} {options}"
      for option in "--book=book {options}".words() {
        for again in ["{option}", option.replace("=", " ")] {
          expect_wrong("{once} {again}", "{option.cut('=').0} was given twice")
        }
      }

      expect_wrong("--book other {once}", "--book was given twice")
      _ = output(once)
    }

    // A name that looks like an option isn't one.
    _ = output("bond --rate=1 --pays=annual --matures=2030-01-01 -- --late")
    expect output("buy --late --ref=--late --settles=2025-02-02 -- --late 1")
      == "booked --late: buy 1.00 of --late, settling 2025-02-02\n"
  })
}
