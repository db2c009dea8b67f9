// Keeps the story in its file, which is plain text. If that can't be saved, or someone else has
// changed it, the story goes to a spare file in the working folder, so that neither version is
// lost.
import io

pub type Status = saved | in_spare(name: Text, reason: Text) | unsaved(reason: Text)

pub type StoryFile {
  // The file's name without its folder.
  pub readonly name: Text,
  on_disk: Text,
  // A save that reports a failure may still have happened, so the file may hold this instead.
  attempted: Text? = none,
  spare: Text? = none,
  // Until the writer changes or saves the story, other programs may do as they like with its file.
  is_guarded: Bool = false,
}

type ChangedElsewhere {}

// A file that doesn't exist yet is an empty story.
pub fn StoryFile.open(path: Path, name: Str) -> StoryFile {
  bytes = io.read(path) catch io.Error { reason: :missing, .. } { [] }
  StoryFile { name, on_disk: bytes.into_text() else fail io.error(path, :not_utf8) }
}

pub fn StoryFile.text(self) -> Str { @on_disk }

pub fn StoryFile.guard(edit self) { @is_guarded = true }

// Something else may have written over the file since the last save, so even a story that hasn't
// changed is looked for.
pub fn StoryFile.save(edit self, path: Path, text: Str) -> Status {
  // It never says from memory that an edited story is still in its file.
  claim if old @is_guarded or text != old @on_disk { @is_guarded }
  claim if result is :saved and @is_guarded { io.update returned _ or io.read returned _ }

  if text != @on_disk { @is_guarded = true }
  if not @is_guarded { return :saved }
  found = io.read(path) catch _ { return @write(path, text) }
  is_there = text == @on_disk and @attempted is none and found == text.bytes
  if is_there { :saved } else { @write(path, text) }
}

fn StoryFile.write(edit self, path: Path, text: Str) -> Status {
  // It never says that the story is in a file unless writing that file succeeded.
  claim if result is :saved { io.update returned _ }
  claim if result is :in_spare(..) { io.save returned _ or io.save_new returned _ }

  @replace(path, text) catch e {
    reason: Text = match e {
      ChangedElsewhere(_) => "something else has changed {@name}"
      io.Error(problem) => "{problem.unquoted()}"
    }

    spare = @save_spare(text) catch _ { return :unsaved(reason) }
    return :in_spare(spare, reason)
  }

  :saved
}

fn StoryFile.replace(edit self, path: Path, text: Str) {
  io.update(path, wait: 1s, found => {
    if found is some(bytes) {
      if @attempted is some(tried) and tried.bytes == bytes { @on_disk = tried }
      if bytes != @on_disk.bytes { fail ChangedElsewhere {} }
    }

    @attempted = text
    copy text.bytes
  })

  (@on_disk, @attempted) = (text, none)
}

// Each session has a spare file of its own, and never replaces an earlier one.
fn StoryFile.save_spare(edit self, text: Str) -> Text {
  if @spare is some(name) {
    io.save("./{name}", text)
    return name
  }

  var number = 1
  while io.exists("./{@name}.spare{number}") { number += 1 }
  name = "{@name}.spare{number}"
  io.save_new("./{name}", text)
  @spare = name
  name
}
