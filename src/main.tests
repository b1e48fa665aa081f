// These tests run the real main on a fake terminal. Time is simulated, so waiting takes no time.
import file_details
import sockets { FakeSignals }
import system { FakeDisk, FakeEnv, FakeLog, FakeStdin, FakeStdout }
import unix { FakeStderr, FakeTerminal }
import ./running { Running, ctrl_c, ctrl_s, down, escape, example_homepage, exported_source, tab }

fn disk_with_homepage() -> FakeDisk {
  var disk = FakeDisk.new()
  disk.files["homepage.json"] = copy example_homepage
  disk
}

with Env = FakeEnv { vars: Map(), arguments: ["homepage.json", "out.json"] },
  Fs, Disk, FileInfo, FileControl = disk_with_homepage(),
  Log = FakeLog.new(),
  Signals = FakeSignals.new(),
  Stderr = FakeStderr {},
  Stdin = FakeStdin { input: [], stays_open: true },
  Stdout, Console = FakeStdout.new(),
  Terminal = FakeTerminal.new()

fn has_logged(text: Str) -> Bool { Log.lines.any(line => line.contains(text)) }

test "Esc quits, and the terminal is put back" {
  run_as_written()  // If the key were lost, the program would rightly keep running.
  Stdin.after(1s, escape)
  expect main() == 0 and Terminal.mode is :normal
  expect Stdout.out.contains("Phone card")
}

test "Ctrl-C isn't a success, and prints what wasn't exported" {
  run_as_written()
  Stdin.after(1s, "[Big] storm{ctrl_c}")
  expect main() == 130 and Stderr.bytes == "Not exported: [Big] storm\n"
}

test "Ctrl-C prints an exported headline only if it has been pinned since, and saves no pin" {
  run_as_written()
  source = "[Breaking:] snow closes schools"
  (pinning, printed) = each(("{tab}{down}", "Not exported: {source}\n"), ("", ""))
  Stdin.after(1s, "{source}{ctrl_s}{pinning}{ctrl_c}")
  expect main() == 130 and Stderr.bytes == printed
  expect exported_source() == source and not io.read("out.json").contains("pins")
}

test "a signal prints the headline only if it isn't exported" {
  run_as_written()
  (keys, printed) = each(("storm", "Not exported: storm\n"), ("storm{ctrl_s}", ""))
  Stdin.after(1s, keys)
  Signals.after(2s, :term)
  _ = main()
  expect Stderr.bytes == printed
}

test "the terminal is put back after SIGTERM" {
  run_as_written()  // If the signal were lost, the program would rightly keep running.
  Signals.after(1s, :term)
  _ = main()
  expect Terminal.mode is :normal and Signals.exit_signal == :term
}

test "the program says so if there's no terminal" {
  Terminal.attached = false
  expect main() == 1 and has_logged("can't use the terminal")
}

test "the program says so if the homepage is missing" {
  run_as_written()
  Fs.files.clear()
  expect main() == 1 and has_logged("can't read the homepage")
}

test "the program says what's wrong with a homepage" {
  run_as_written()
  Fs.files["homepage.json"] = copy `{"slots": [], "fonts": {}}`.bytes
  expect main() == 1 and has_logged("homepage.json isn't a valid homepage: it has no slots")
}

test "a headline is exported, and carried on with at the next start" {
  run_as_written()
  Stdin.after(1s, "[Big] storm{ctrl_s}")
  Stdin.after(2s, escape)
  expect main() == 0

  Stdin.after(1s, " nears{ctrl_s}")
  Stdin.after(2s, escape)
  expect main() == 0 and exported_source() == "[Big] storm nears"
}

test "the program won't start if the export would replace some other file" {
  run_as_written()
  Env.arguments = ["homepage.json", "homepage.json"]
  expect main() == 1 and has_logged("can't export to homepage.json: the file is already there")
}

type NotAFile = folder | pipe | device

// Returns the name of the thing, or of a link to it.
fn NotAFile.make(self, is_linked: Bool) -> Path {
  path: Path = if self is :device { "/dev/null" } else { "thing" }
  if self is :folder { io.make_folders(path) }
  if self is :pipe { file_details.make_pipe(path, 0x1b6) }
  if not is_linked { return path }
  file_details.make_symlink(path, "link")
  "link"
}

test "the program won't start if the export is anything but an ordinary file, or a link to one" {
  run_as_written()
  path = each(NotAFile.all).make(is_linked: each(false, true))
  before = io.stat(path)
  Env.arguments = ["homepage.json", "{path.display()}"]
  Stdin.after(1s, escape)
  expect main() == 1 and has_logged("can't export to {path.display()}: ")
  expect Stdout.out.is_empty() and io.stat(path) == before
}

test "an export that turns into a folder, a pipe or a device is never written to or waited for" {
  run_as_written()
  path = each(NotAFile.all).make(is_linked: each(false, true))
  before = io.stat(path)
  var running = Running.new()
  running.export_path = path
  for (keys, shown) in [("storm{ctrl_s}", "Not exported: "), (escape, "Quit without exporting?")] {
    expect running.press(keys).contains(shown) and io.stat(path) == before
  }
}

test "a link is followed to an earlier export, or to where there's none yet" {
  run_as_written()
  file_details.make_symlink("real.json", "out.json")
  for keys in ["Storm", " nears"] {
    Stdin.after(1s, "{keys}{ctrl_s}")
    Stdin.after(2s, escape)
    expect main() == 0
  }

  expect export_file.load("real.json")?.source == "Storm nears"
}

test "a wrong command line exits with 2" {
  run_as_written()
  Env.arguments = ["homepage.json"]
  expect main() == 2
}
