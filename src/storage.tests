import system { FakeDisk }
import tasks

with Fs, Disk, FileInfo, FileControl = FakeDisk.new()

fn save_from_editor(text: Str) -> Status {
  var file = StoryFile.open("hale.txt", "hale.txt")
  _ = tasks.sleep(1s)
  file.save("hale.txt", text)
}

test "two editors that save at once lose neither story" {
  run_as_written()
  statuses = tasks.map(["one", "two"], text => save_from_editor(text))
  expect statuses.count(status => status is :saved) == 1
  expect [io.read_text("hale.txt"), io.read_text("hale.txt.spare1")].sorted() == ["one", "two"]
}

test "a spare file follows later changes, and an older one is kept" {
  run_as_written()
  io.save("hale.txt.spare1", "older")
  var file = StoryFile.open("hale.txt", "hale.txt")
  io.save("hale.txt", "theirs")
  expect file.save("hale.txt", "mine") is :in_spare("hale.txt.spare2", _)
  expect file.save("hale.txt", "mine too") is :in_spare("hale.txt.spare2", _)
  expect ["", ".spare1", ".spare2"].map(end => io.read_text("./hale.txt{end}"))
    == ["theirs", "older", "mine too"]
}

test "a failing disk never tears the story, and saving works again afterward" {
  io.save("hale.txt", "first")
  var file = StoryFile.open("hale.txt", "hale.txt")
  simulate(() => {
    for text in ["second", "third"] {
      if file.save("hale.txt", text) is :saved { expect Fs.files["hale.txt"] == text.bytes }
    }
  })

  expect io.read_text("hale.txt") is "first" | "second" | "third"
  expect file.save("hale.txt", "last") is :saved
}

test "saving puts back a story that was removed, and leaves alone a file that it never wrote" {
  run_as_written()
  var writer = StoryFile.open("hale.txt", "hale.txt"), reader = copy writer
  expect writer.save("hale.txt", "mine") is :saved
  expect reader.save("hale.txt", "") is :saved and not io.exists("./hale.txt.spare1")
  io.remove("hale.txt")
  expect writer.save("hale.txt", "mine") is :saved and io.read_text("hale.txt") == "mine"
}

test "a story isn't called saved once something has written over it" {
  run_as_written()
  var file = StoryFile.open("hale.txt", "hale.txt")
  expect file.save("hale.txt", "mine") is :saved
  io.save("hale.txt", "theirs")
  expect file.save("hale.txt", "mine") is :in_spare(..)
}

type Happening = typing | undoing | waiting | overwriting | removal

test "whatever else happens to the file, the story is where a save says it is" (
  happenings: [Happening; 8],
) {
  run_as_written()
  var file = StoryFile.open("hale.txt", "hale.txt"), text = "mine"
  expect file.save("hale.txt", text) is :saved
  for happening in happenings {
    match happening {
      :typing => text.add("!")
      :undoing => text = text.trim_suffix("!")
      :waiting => {}
      :overwriting => io.save("hale.txt", "theirs")
      :removal => io.remove("hale.txt")
    }

    was_theirs = Fs.files.get("hale.txt") == "theirs".bytes
    match file.save("hale.txt", text) {
      :saved => expect not was_theirs and io.read_text("hale.txt") == text
      :in_spare(name, _) => expect was_theirs and io.read_text("./{name}") == text
      :unsaved(reason) => panic("{reason}")
    }
  }
}
