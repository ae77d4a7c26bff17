// These tests run the real main on a fake terminal. Time is simulated, so waiting takes no time.
import sockets { FakeSignals }
import system { FakeEnv, FakeLog, FakeStdin, FakeStdout }
import unix { FakeTerminal }
import ./game { bare_keep, escape, keep_and_aviary }

with Env = FakeEnv.new(),
  Log = FakeLog.new(),
  Signals = FakeSignals.new(),
  Stdin = FakeStdin { input: [], stays_open: true },
  Stdout, Console = FakeStdout.new(),
  Terminal = FakeTerminal.new()

// What a terminal sends for Alt with the letter.
fn alt(letter: Char) -> Text { "{escape}{letter}" }

// All that the program writes if these are typed a second apart, and it's then made to quit.
fn output_of(deal: u32, bursts: [Text]) -> List<u8> {
  Env.arguments = ["{deal}"]
  Stdin.scheduled = []
  Stdout.out = []
  for i, keys in bursts + [escape, escape, "qy"] { Stdin.after(1s * (i + 1), keys) }
  expect main() == 0
  Stdout.out
}

test "q quits, and the terminal is put back" {
  // If the q were lost, the program would rightly keep running.
  run_as_written()
  Stdin.after(1s, "j")
  Stdin.after(2s, "q")
  expect main() == 0 and Terminal.mode is :normal
  expect Stdout.out.contains("Ballroom")
}

test "q asks before it abandons a voyage, and then prints the log" {
  run_as_written()
  Env.arguments = ["1"]
  Stdin.after(1s, "dqx")
  Stdin.after(2s, "zuqy")
  expect main() == 0
  expect Stdout.out.ends_with(
    "Throw the Ballroom Overboard, deal 1\n"
      + "  Hold a ball in the Ballroom: +4♥. More comfort: Gallery, Baths.\n"
  )
}

test "the printed log ends with how often the navigator was asked, if at all" {
  run_as_written()
  (keys, record) = each(
    ("a{escape} a{escape} ca{escape} cccccc", "You asked the navigator before 2 of 7 peaks.\n"),
    ("ccccccc", ""),
  )

  Env.arguments = ["1"]
  for i, burst in "{bare_keep}{keys}q".words().list() { Stdin.after(1s * (i + 1), burst) }
  expect main() == 0
  expect Stdout.out.ends_with("You arrive with 2 comfort. It's a roof, at least.\n{record}")
}

test "the printed log has one entry for the stopped rooms" {
  run_as_written()
  Env.arguments = ["2"]
  Stdin.after(1s, "lljdxclllucqy")
  expect main() == 0
  expect Stdout.out.ends_with(
    "  Throw the stopped rooms overboard: -20t. Gone: Crane, Theatre, Gallery.\n"
      + "  Trim the Ballast: 15 more lean either way for this peak.\n"
      + "Over Mild Tor: 142t and 112♥ aboard.\n"
  )
}

test "Alt-C on the log page doesn't cross" {
  run_as_written()
  expect output_of(1, ["d\t", alt('c')])
    .ends_with("deal 1\n  Throw the Ballroom overboard: -18t, -17♥.\n")
}

test "Alt-D leaves a room carried" {
  run_as_written()
  expect output_of(1, ["shhk", alt('d'), "s"])
    .ends_with("deal 1\n  Shift the Ballroom 2 left and 1 up: -2♥. Less comfort: Ballroom.\n")
}

const letters = "abcdefghijklmnopqrstuvwxyzABCDEFGHIJKLMNOPQRSTUVWXYZé"

test "whatever is on the screen, Alt with any letter does just what an unused key does" {
  run_as_written()
  set_time_limit(120s)

  // A question or a warning is opened again before each letter.
  (start, reopen) = each(
    ("dl", ""),
    ("dl\t", ""),
    ("dl?", ""),
    ("dla", ""),
    ("dla\r", ""),
    ("ushhk", ""),
    ("{bare_keep}ccccccc", ""),
    ("dl", "q"),
    ("dl", "n"),
    ("{keep_and_aviary}c", "c"),
    ("ldh", "x"),
  )

  with_alt = letters.char_list().flat_map(letter => [Text(reopen), alt(letter)])
  with_unused = letters.char_list().flat_map(_ => [Text(reopen), "w"])
  expect output_of(1, [Text(start)] + with_alt) == output_of(1, [Text(start)] + with_unused)
}

test "Esc by itself still closes a page, and the letter after a pause still acts" {
  run_as_written()
  expect output_of(1, ["d\t", escape, "c"]).ends_with("Over Molehill: 148t and 111♥ aboard.\n")
}

test "a deal's number is checked" {
  run_as_written()
  Env.arguments = [each("-1", "4294967296", "ballroom")]
  expect main() == 2 and Terminal.mode is :normal
}

test "Ctrl-C isn't a success, even while a question is open" {
  run_as_written()
  Stdin.after(1s, each("\x03", "dq\x03"))
  expect main() == 130
}

test "no log is printed after Ctrl-C, or for a voyage that n has left after its arrival" {
  run_as_written()
  (keys, exit_code) = each(("d\x03", 130), ("{bare_keep}cccccccnq", 0))
  Env.arguments = ["1"]
  Stdin.after(1s, keys)
  expect main() == exit_code
  expect not Stdout.out.contains("Throw the Ballroom Overboard, deal")
}

test "the terminal is put back after SIGTERM" {
  run_as_written()  // If the signal were lost, the program would rightly keep running.
  Signals.after(1s, :term)
  _ = main()
  expect Terminal.mode is :normal and Signals.exit_signal == :term
}

test "it says so if there's no terminal" {
  Terminal.attached = false
  expect main() == 1 and Log.lines.any(line => line.contains("can't use the terminal"))
}
