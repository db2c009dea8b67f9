// These tests run the real main on a fake terminal. Time is simulated, so waiting takes no time.
import sockets { FakeSignals }
import system { FakeDisk, FakeEnv, FakeLog, FakeStdin, FakeStdout }
import tasks
import unix { FakeTerminal }
import ./keystrokes { ctrl_c, ctrl_e, ctrl_p, ctrl_q, ctrl_s, down, escape, paste, up }

with Env = FakeEnv { vars: Map(), arguments: ["hale.txt"] },
  Fs, Disk, FileInfo, FileControl = FakeDisk.new(),
  Log = FakeLog.new(),
  Signals = FakeSignals.new(),
  Stdin = FakeStdin { input: [], stays_open: true },
  Stdout, Console = FakeStdout.new(),
  Terminal = FakeTerminal.new()

test "Ctrl-Q or Ctrl-C saves and quits, and the terminal is put back" {
  // If the key were lost, the program would rightly keep running.
  run_as_written()
  io.save("hale.txt", "One.\r\n")
  Stdin.after(1s, "Two.{each(ctrl_q, ctrl_c)}")
  expect main() == 0 and Terminal.mode is :normal
  expect io.read_text("hale.txt") == "One.\r\nTwo."
}

test "the story is saved and the terminal is put back after SIGTERM" {
  run_as_written()  // If the signal were lost, the program would rightly keep running.
  Stdin.after(100ms, "One.")
  Signals.after(200ms, :term)
  _ = main()
  expect Terminal.mode is :normal and Signals.exit_signal == :term
  expect io.read_text("hale.txt") == "One."
}

test "a story that can't be saved anywhere is printed" {
  run_as_written()
  Fs.free_bytes = 0
  Stdin.after(100ms, "One.")
  Stdin.after(3s, ctrl_q)
  expect main() == 1
  expect Stdout.out.contains("NOT SAVED") and Stdout.out.ends_with("One.\n")
}

test "a file that isn't text is left alone" {
  run_as_written()
  Fs.files["hale.txt"] = [0xff]
  expect main() == 1 and Fs.files["hale.txt"] == [0xff]
}

test "it says so if there's no terminal" {
  Terminal.attached = false
  expect main() == 1 and Log.lines.any(line => line.contains("can't use the terminal"))
}

test "Ctrl-E exports the story as it is now" {
  run_as_written()
  Stdin.after(1s, "@Ann\r was 30 in 1851.{ctrl_e}")
  Stdin.after(2s, ctrl_q)
  expect main() == 0 and Stdout.out.contains("Exported")
  expect io.read_text("./hale.txt.html").contains("1820–1821")
}

test "the README's first story can be written, mended and exported as it says" {
  run_as_written()
  Stdin.after(1s, "@John Hale\r was born in 1790.\r")
  Stdin.after(2s, "@John Hale{up}\r was born in 1822.\r")
  Stdin.after(3s, "@John Hale{down}{down}\r was 29 in 1851.")
  Stdin.after(4s, ctrl_p)
  Stdin.after(6s, "a{ctrl_e}")
  Stdin.after(7s, ctrl_q)
  expect main() == 0
  expect io.read_text("hale.txt") == """
    [John Hale #1] was born in 1790.
    [John Hale #2] was born in 1822.
    [John Hale #2] was 29 in 1851.
    """
  expect io.read_text("./hale.txt.html").contains("0 contradictions")
}

test "it says so if the export fails" {
  run_as_written()
  Fs.free_bytes = 0
  Stdin.after(1s, ctrl_e)
  Stdin.after(2s, ctrl_q)
  expect main() == 0 and Stdout.out.contains("Couldn't export")
}

test "words that were saved, and then written over by another program, are kept on quitting" {
  run_as_written()
  Stdin.after(100ms, "Mine.")
  Stdin.after(5s, ctrl_q)
  (exit_code, _) = tasks.all(
    () => main(),
    () => {
      _ = tasks.sleep(3s)
      io.save("hale.txt", "Theirs.")
    },
  )

  expect exit_code == 1 and io.read_text("hale.txt") == "Theirs."
  expect io.read_text("./hale.txt.spare1") == "Mine."
}

test "words that follow an @ are kept on quitting" {
  run_as_written()
  Stdin.after(100ms, "Write to ann@example.org about the mill.")
  Stdin.after(3s, ctrl_q)
  expect main() == 0
  expect io.read_text("hale.txt") == "Write to ann@example.org about the mill."
}

// Keys that only add words, and what each adds.
const typing: List<(Text, Text)> = [
  ("@", "@"),
  ("Ann", "Ann"),
  (" ", " "),
  ("[", "["),
  ("]", "]"),
  ("#", "#"),
  ("é", "é"),
  (paste("one\r\rtwo"), "one\n\ntwo"),
  (paste("[Ann #1]\t left.\r\n"), "[Ann #1]\t left.\n"),
]

type Ending = quit | escape_and_quit | signal

test "all that's typed is in the file within seconds, and after any ending" (
  choices: [u8; 6],
  ending: Ending,
) {
  run_as_written()
  keys = choices.map(choice => typing[Int(choice) % typing.size])
  words = "One. " + keys.map(it => it.1).join("")
  io.save("hale.txt", "One. ")
  Stdin.after(100ms, keys.map(it => it.0).join(""))
  if ending is :escape_and_quit { Stdin.after(4s, escape) }
  if ending is :signal { Signals.after(5s, :term) } else { Stdin.after(5s, ctrl_q) }
  (_, meanwhile) = tasks.all(
    () => main(),
    () => {
      _ = tasks.sleep(3s)
      io.read_text("hale.txt")
    },
  )

  expect meanwhile == words and io.read_text("hale.txt") == words
}

test "Ctrl-S puts back a story whose file was removed" {
  run_as_written()
  io.save("hale.txt", "Mine.")
  Stdin.after(3s, ctrl_s)
  Stdin.after(5s, ctrl_q)
  (exit_code, _) = tasks.all(
    () => main(),
    () => {
      _ = tasks.sleep(2s)
      io.remove("hale.txt")
    },
  )

  expect exit_code == 0 and Stdout.out.contains("Saved") and Fs.files.has("hale.txt")
}
