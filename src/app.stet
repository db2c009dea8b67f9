// The editor's state, and what the writer can do to it.
import extra/tui { Editor }
import ./findings { Findings }
import ./page { Page }
import ./people { Mention }
import ./storage

pub type App {
  pub readonly name: Text,
  pub saving: storage.Status = :saved,
  pub readonly editor: Editor,
  // These are always of the editor's text. They're frozen because each key copies the state.
  pub readonly findings: Frozen<Findings>,
  pub page: Page = Page.new(),
}

pub fn App.new(name: Str, text: Str) -> App {
  App { name, editor: Editor.with_text(text, []), findings: Frozen.of(Findings.of(text)) }
}

pub fn App.text(self) -> Str { @findings.story.text }

pub fn App.caret(self) -> Size { @editor.before_cursor.size }

pub fn App.move_to(edit self, offset: Size) { @editor.set_cursor(offset) }

pub fn App.move_down(edit self, rows: Int) {
  @move_to(@page.move_down(@findings.story.text, @caret(), rows))
}

// Returns false for an event that has nothing to do with writing.
pub fn App.write(edit self, event: tui.Event) -> Bool {
  match event {
    :key(:up, _) => @move_down(-1)
    :key(:down, _) => @move_down(1)
    :key(:page_up, _) => @move_down(-@page.page_size())
    :key(:page_down, _) => @move_down(@page.page_size())
    :key(:home, :ctrl) => @move_to(0)
    :key(:end, :ctrl) => @move_to(@text().size)
    :key(:home, _) => @move_to(@page.row_at(@text(), @caret()).start)
    :key(:end, _) => @move_to(@page.row_at(@text(), @caret()).offset_at(@text(), Int.max_value()))
    :key(:enter, _) | :key(:char('j'), :ctrl) => @replace(@caret(), @caret(), "\n")
    :key(:char('z'), :ctrl) => _ = @editor.undo()
    :key(:char('r'), :ctrl) => _ = @editor.redo()
    // Rubbing out a tag digit by digit could leave another person's number.
    :key(:backspace, :plain) if @mention_at_caret()?.tag is some(tag) and tag.end == @caret() =>
      @replace(tag.start, tag.end, "")
    else => if not @editor.handle_event(event) { return false }
  }

  @reread()
  true
}

// Makes a change that's one step to undo.
fn App.replace(edit self, start: Size, end: Size, text: Str) {
  @editor.end_undo_step()
  _ = @editor.replace(start, end, text)
  @editor.end_undo_step()
  @reread()
}

fn App.reread(edit self) {
  text = @editor.text()
  if text != @text() { @findings = Frozen.of(Findings.of(text)) }
}

// Returns the tag that the caret is in, or touches.
pub fn App.mention_at_caret(self) -> Mention? {
  mentions = @findings.story.cast.mentions
  mention = try mentions.get(mentions.partition_point(it => it.tag.end < @caret()))
  if mention.tag.start <= @caret() { mention } else { none }
}
