// overboard
//
// Throw the Ballroom Overboard, a solitaire for the terminal.
import cli
import io
import screen_io { ScreenIo }
import terminal
import extra/term_ui as ui
import ./app { App, random_seed }
import ./story
import ./view

// Throw the Ballroom Overboard: dismantle a flying castle to clear seven mountains.
data Options {
  deal: u32?,  // the number of the deal to play; without it, one is picked at random
}

Options is cli.Cli { deal as "DEAL" }

// How long the program has to finish after a signal such as SIGTERM.
const time_to_stop = 5s

// Takes over the terminal, runs the view until it ends, and then puts the terminal back.
fn run_on_screen(edit app: App) -> ui.Ending {
  (ending, received) = terminal.full_screen(time_to_stop, screen => with ScreenIo = screen.io() {
    ui.run(
      edit app,
      ui.Options { uses_mouse: false },
      (edit draft, edit provider) => with ui.View = edit provider { view.show(edit draft) },
    )
  })

  // If a signal stopped the program, it exits by that signal once main has returned.
  if received is some(signal) { Signals.exit_with_signal(signal) }
  ending
}

fn main() -> u8 {
  options = cli.read<Options>("overboard") catch e { return cli.report(e) }
  var app = App.new(options.deal else random_seed())
  ending = run_on_screen(edit app) catch e {
    return io.report(1, "overboard: can't use the terminal: {e}")
  }

  // The log stays in the terminal, to be read or shared.
  if ending is :quit and not app.voyage.log.is_empty() {
    Console.print("Throw the Ballroom Overboard, deal {app.seed}")
    for line in story.log_lines(app.voyage) { Console.print(line) }
    if story.asking_record(app.voyage, app.asked.size) is some(line) { Console.print(line) }
  }

  match ending {
    :quit => 0
    :interrupted => 130  // as a shell reports Ctrl-C
  }
}
