// These tests run the real main on a fake terminal. Time is simulated, so waiting takes no time.
import sockets { FakeSignals }
import system { FakeDisk, FakeEnv, FakeLog, FakeStdin, FakeStdout }
import unix { FakeTerminal }
import ./keyboard { ctrl_c, ctrl_q }

with Env = FakeEnv.new(),
  Fs, Disk, FileInfo, FileControl = FakeDisk.new(),
  Log = FakeLog.new(),
  Signals = FakeSignals.new(),
  Stdin = FakeStdin { input: [], stays_open: true },
  Stdout, Console = FakeStdout.new(),
  Terminal = FakeTerminal.new()

test "Ctrl-Q quits, and the terminal is put back" {
  // If the key were lost, the program would rightly keep running.
  run_as_written()
  Stdin.after(1s, "rb")
  Stdin.after(2s, ctrl_q)
  expect main() == 0 and Terminal.mode is :normal
  expect Stdout.out.contains("300 shipments listed")
}

test "Ctrl-C isn't a success" {
  run_as_written()
  Stdin.after(1s, ctrl_c)
  expect main() == 130
}

test "the terminal is put back after SIGTERM" {
  run_as_written()  // If the signal were lost, the program would rightly keep running.
  Signals.after(1s, :term)
  _ = main()
  expect Terminal.mode is :normal and Signals.exit_signal == :term
}

test "it says so if there's no terminal" {
  Terminal.attached = false
  expect main() == 1 and Log.lines.any(line => line.contains("can't use the terminal"))
}

// The simulated clock starts on 2027-03-01, at 09:00 UTC.
test "today is the local date" {
  run_as_written()
  (rule, day) = each(("UTC", "2027-03-01"), ("HST10", "2027-02-28"))
  Env.vars["TZ"] = rule
  Stdin.after(1s, ctrl_q)
  expect main() == 0 and Stdout.out.contains("listed for {day}")
}

// In Hawaii it's then 23:00, and in UTC the date won't change for 15 hours.
test "midnight is the local one" {
  run_as_written()
  (rule, has_moved) = each(("UTC", false), ("HST10", true))
  Env.vars["TZ"] = rule
  Stdin.after(1s, "rb")
  Stdin.after(2h, "9")
  Stdin.after(3h, ctrl_q)
  expect main() == 0 and Stdout.out.contains("1 day back") == has_moved
}

test "--day needs no time zone" {
  run_as_written()
  Env.vars["TZ"] = "Nowhere/Special"
  Env.arguments = ["--day", "2027-01-07"]
  Stdin.after(1s, "r{ctrl_q}")
  expect main() == 0
}

test "it doesn't guess the date in an unknown time zone" {
  Env.vars["TZ"] = "Nowhere/Special"
  expect main() == 2 and Log.lines.any(line => line.contains("give one with --day"))
}

test "a day that doesn't exist is refused" {
  Env.arguments = ["--day", "2027-02-29"]
  expect main() == 2 and Log.lines.any(line => line.contains("--day"))
}
