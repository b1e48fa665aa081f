// headline HOMEPAGE EXPORT
//
// Edits one headline, and previews it in every slot that HOMEPAGE describes. The chosen wordings
// are exported to EXPORT. If that's already there, editing carries on from its headline.
import cli
import io
import screen_io { ScreenIo }
import system
import terminal
import extra/term_ui as ui
import ./export_file
import ./homepage
import ./slot { Slot }
import ./view { App }

// The only file that's written is the export, and only from the draft that's on the screen.
claim never uses files except [files.read, export_file.save]
claim never uses export_file.save except [view.App.export_to]

// Fits one headline to every slot of a homepage.
data Options {
  homepage: cli.File,  // the slots and the letter widths, as JSON
  export: cli.File,    // where to export to, and to resume from
}

Options is cli.Cli { homepage as "HOMEPAGE", export as "EXPORT" }

// How long the program has to finish after a signal such as SIGTERM.
const time_to_stop = 5s

type Failure { message: Text }

fn load_slots(file: cli.File) -> List<Slot> {
  source = io.read(file.path()) catch e { fail Failure { message: "can't read the homepage: {e}" } }
  homepage.read_slots(source) catch invalid {
    fail Failure { message: "{file.text()} isn't a valid homepage: {invalid.reason}" }
  }
}

// Takes over the terminal, runs the view until it ends, and then puts the terminal back.
fn run_on_screen(edit app: App, export_path: Path) -> ui.Ending {
  (ending, received) = terminal.full_screen(time_to_stop, screen => with ScreenIo = screen.io() {
    ui.run(edit app, (edit current, edit provider) => with ui.View = edit provider {
      view.show(edit current, export_path)
    })
  }) catch e {
    fail Failure { message: "can't use the terminal: {e}" }
  }

  // If a signal stopped the program, it exits by that signal once main has returned.
  if received is some(signal) { Signals.exit_with_signal(signal) }
  ending
}

fn run(options: Options) -> ui.Ending {
  slots = load_slots(options.homepage)
  export_path = options.export.path()
  opened = export_file.load(export_path) catch e {
    fail Failure { message: "can't export to {options.export.text()}: {e}" }
  }

  var app = App.new(opened, slots)
  ending = run_on_screen(edit app, export_path)

  // Ctrl-C and signals don't ask first, so the headline is left where it can be copied.
  if app.unexported_source(export_path) is some(lost) { io.print_error("Not exported: {lost}") }
  ending
}

fn main() -> u8 {
  options = cli.read<Options>("headline") catch e { return cli.report(e) }
  ending = run(options) catch failure {
    return io.report(1, "headline: {system.unquoted_line(failure.message)}")
  }

  match ending {
    :quit => 0
    :interrupted => 130  // as a shell reports Ctrl-C
  }
}
