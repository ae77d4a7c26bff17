// Plays a whole voyage and times the navigator in the built program, PROGRAM, on a terminal of its
// own.
import exec
import net
import settings
import tasks
import extra/tui

// Plays the program's output on `screen`, which is a terminal emulator, until that shows `text`.
fn wait_for(terminal: net.Conn, edit screen: tui.Pane, text: Str) {
  while not screen.frame(0).text().contains(text) {
    output = tasks.limit_waits(10s, () => terminal.next()) catch _ { none }
    _ = screen.push(output else panic("it didn't show {text}, but {screen.frame(0).text()}"))
  }
}

// The keys that take deal 4 over each peak, and what the screen then says.
const legs: [(Str, Str)] = [
  ("hhhhdlllluhhhslkkkshkdhhjjjulllldllldhhhhhhhhkkdlllllljjjdc", "Over Mild Tor"),
  ("hhhhhkulllllshhhkkksjuc", "Over Sheep Fell"),
  ("hhjjullkkujjsllshhkkdlljjjdlllkkkdc", "Over Goat Crag"),
  ("hhhhhhhjjusllslldlldhhhhhhhdc", "Over The Anvil"),
  ("kdllljuhshkkslljjdlllllkdc", "Over The Bishop"),
  ("hdhhhhhhksllshjdc", "Over Bad Idea"),
  ("lllluhkuljshhhjsc", "You arrive with 69 comfort."),
]

// Starts the deal, plays it, and expects the program to end cleanly after that.
fn with_deal<E>(deal: Int, play: fn(net.Conn, edit tui.Pane) fails E) {
  program = settings.program("PROGRAM") else panic("PROGRAM isn't set")
  options = exec.Start {
    input: :terminal,
    output: :terminal,
    rows: 24,
    columns: 80,
    input_permit: exec.any_input(),
  }

  :started(child) = exec.start("{program} {deal}", options) else panic("it didn't start")
  terminal = Exec.stream(child, :input) else panic("it has no terminal")
  var screen = tui.Pane.new(80, 24, 0)
  wait_for(terminal, edit screen, "Ballroom")
  play(terminal, edit screen)

  // Read to the end, since it can't end while the terminal's buffer is full.
  while tasks.limit_waits(10s, () => terminal.next()) is not none {}
  if not exec.wait_for_end(child) is :exited(0) { panic("it didn't end cleanly") }
}

// The navigator thinks again after each move that it wouldn't have made. These thirty took it
// longest of those tried on 200 deals. They swing the Crane in deal 50, and drop each room singly.
const slowest_moves = "hhjulkkdhjjdllkkkdlljdhjjjdlkkdhhkdllljjjdlllkdhhhkdlkkdhhhjjdhhdjdlllllkkd"
  + "ljjdjdhhhhhhdldlllldhhhhkkdjdldllllkkdjdhdjdhdhd"

fn main() {
  with_deal(4, (terminal, edit screen) => {
    for (keys, shown) in legs {
      terminal.add(keys.bytes)
      wait_for(terminal, edit screen, shown)
    }

    terminal.add("q".bytes)
    wait_for(terminal, edit screen, "Over Mt Dread: 65t and 69♥ aboard.")
  })

  with_deal(50, (terminal, edit screen) => {
    terminal.add(slowest_moves.bytes)
    wait_for(terminal, edit screen, "Load 10t")
    asked_at = Clock.monotonic()
    terminal.add("a".bytes)
    wait_for(terminal, edit screen, "1.  Over Molehill")
    if Clock.monotonic() - asked_at > 2s { panic("the navigator took over two seconds") }
    terminal.add("qqy".bytes)
  })
}
