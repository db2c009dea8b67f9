// The editor's state, and what the writer can do to it.
import unicode
import extra/tui { Editor }
import ./findings { Findings }
import ./namesakes { Search, Suggestion }
import ./page { Page }
import ./people { Mention, Person }
import ./picker { Picker }
import ./plain_names
import ./storage
import ./tags

pub type Mode =
  | writing
  | picking(Picker)
  | viewing_relatives(Person)
  | reviewing(problem: Size)
  | reading_help

pub type App {
  pub readonly name: Text,
  pub saving: storage.Status = :saved,
  pub readonly editor: Editor,
  // These are always of the editor's text. They're frozen because each key copies the state.
  pub readonly findings: Frozen<Findings>,
  pub page: Page = Page.new(),
  pub mode: Mode = :writing,
  // A message that lasts until the next key.
  pub notice: Text = "",
  // A number isn't given out again in this session even when its tags are gone, since an undo or a
  // paste could bring them back.
  highest_number: Int = 0,
  // The search for namesakes, and the position of the problem that it's for.
  search: (Size, Search)? = none,
}

pub fn App.new(name: Str, text: Str) -> App {
  App { name, editor: Editor.with_text(text, []), findings: Frozen.of(Findings.of(text)) }
}

pub fn App.text(self) -> Str { @findings.story.text }

// Returns the story with any words that are still in the picker.
pub fn App.text_to_save(self) -> Text {
  :picking(picker) = @mode else return @text()
  "{@editor.before_cursor}{picker.plain_text()}{@editor.after_cursor}"
}

pub fn App.caret(self) -> Size { @editor.before_cursor.size }

pub fn App.move_to(edit self, offset: Size) { @editor.set_cursor(offset) }

pub fn App.move_down(edit self, rows: Int) {
  @move_to(@page.move_down(@findings.story.text, @caret(), rows))
}

// Returns false for an event that has nothing to do with writing.
pub fn App.write(edit self, event: tui.Event) -> Bool {
  match event {
    :key(:up, _) => @move_down(-1)
    :key(:down, _) => @move_down(1)
    :key(:page_up, _) => @move_down(-@page.page_size())
    :key(:page_down, _) => @move_down(@page.page_size())
    :key(:home, :ctrl) => @move_to(0)
    :key(:end, :ctrl) => @move_to(@text().size)
    :key(:home, _) => @move_to(@page.row_at(@text(), @caret()).start)
    :key(:end, _) => @move_to(@page.row_at(@text(), @caret()).offset_at(@text(), Int.max_value()))
    :key(:enter, _) | :key(:char('j'), :ctrl) => @replace(@caret(), @caret(), "\n")
    // A new tag can't go inside another, so there an @ changes that one.
    :key(:char('@'), :plain)
      if @mention_at_caret()?.tag is some(tag) and tag.start < @caret() < tag.end => @retag()
    :key(:char('@'), :plain) => @mode = :picking(Picker.new(@findings.value, @caret(), none))
    :key(:char('t'), :ctrl) => @retag()
    :key(:char('n'), :ctrl) => @tag_paragraph()
    :key(:char('f'), :ctrl) => if @person_at_caret() is some(person) {
      @mode = :viewing_relatives(person)
    }
    :key(:char('p'), :ctrl) => @start_review()
    :key(:function(1), _) | :key(:char('g'), :ctrl) => @mode = :reading_help
    :key(:char('z'), :ctrl) => _ = @editor.undo()
    :key(:char('r'), :ctrl) => _ = @editor.redo()
    // Rubbing out a tag digit by digit could leave another person's number.
    :key(:backspace, :plain) if @mention_at_caret()?.tag is some(tag) and tag.end == @caret() =>
      @replace(tag.start, tag.end, "")
    else => if not @editor.handle_event(event) { return false }
  }

  @reread()
  true
}

const needs_tag = "Put the caret on a tag first."

fn App.retag(edit self) {
  match @mention_at_caret() {
    some(mention) => @mode = :picking(Picker.new(@findings.value, @caret(), mention.tag))
    none => @notice = needs_tag
  }
}

// Tags the person at the caret wherever that paragraph names them in plain words.
fn App.tag_paragraph(edit self) {
  mention = @mention_at_caret() else {
    @notice = needs_tag
    return
  }

  found = plain_names.find(@text(), @findings.story.cast, mention)
  @notice = found.report(@text(), @findings.story.cast, mention.person)

  // Even to end the undo step would change what Ctrl-Z does.
  if found.spans.is_empty() { return }

  (paragraph, number) = (found.paragraph, mention.tag.number)
  caret = plain_names.caret_after(@caret(), found.spans, number)
  known = @findings.count(:contradiction)
  @replace(
    paragraph.start,
    paragraph.end,
    plain_names.with_tags(@text(), paragraph, found.spans, number),
  )

  @move_to(caret)
  if @findings.count(:contradiction) > known {
    @notice.add(" There's a new contradiction: see Ctrl-P.")
  }
}

// Handles a key while the picker is open.
pub fn App.choose(edit self, take picker: Picker, event: tui.Event) {
  var query = copy picker.query
  match event {
    :key(:escape, _) => return @close_picker(picker)
    :key(:backspace, _) => if query.pop() is none {
      return @close_picker(picker, keeps_text: false)
    }
    :key(:char(char), :plain) => query.push_char(char)
    :paste(text) => query.add(text.replace("\r\n", "\n").replace("\r", "\n"))
    :key(:up, _) => picker.move(is_down: false)
    :key(:down | :tab, _) => picker.move(is_down: true)
    :key(:enter, _) => if @picked_tag(picker) is some(tag) {
      @mode = :writing
      return @put_tag(picker.replaces?.start else @caret(), picker.replaces?.end else @caret(), tag)
    }
    else => {}
  }

  if query != picker.query { picker.search(@findings.value, @caret(), query) }
  @mode = :picking(picker)
}

pub fn App.picked_tag(self, picker: Picker) -> Text? {
  picker.tag(@findings.story.cast, @highest_number)
}

fn App.close_picker(edit self, picker: Picker, keeps_text: Bool = true) {
  @mode = :writing
  if keeps_text and picker.replaces is none { @replace(@caret(), @caret(), picker.plain_text()) }
}

fn App.put_tag(edit self, start: Size, end: Size, tag: Str) {
  if tags.at(tag, 0) is none {
    @notice = "That can't be a tag: its number would be too long."
  } else {
    @replace(start, end, tag)
  }
}

// Makes a change that's one step to undo.
fn App.replace(edit self, start: Size, end: Size, text: Str) {
  @editor.end_undo_step()
  _ = @editor.replace(start, end, text)
  @editor.end_undo_step()
  @reread()
}

fn App.reread(edit self) {
  text = @editor.text()
  if text == @text() { return }
  @highest_number = max(@highest_number, @findings.story.cast.numbers.max() else 0)
  (@findings, @search) = (Frozen.of(Findings.of(text)), none)
}

// Returns the tag that the caret is in, or touches.
pub fn App.mention_at_caret(self) -> Mention? {
  mentions = @findings.story.cast.mentions
  mention = try mentions.get(mentions.partition_point(it => it.tag.end < @caret()))
  if mention.tag.start <= @caret() { mention } else { none }
}

// Returns the sentence that the caret is in, or has just left.
pub fn App.sentence_at_caret(self) -> Size? {
  Size.of(@findings.story.sentences.partition_point(it => it.start <= @caret()) - 1)
}

// Returns the person whose tag or pronoun is at the caret, or else the one who is nearest.
pub fn App.person_at_caret(self) -> Person? {
  if @mention_at_caret() is some(mention) { return mention.person }

  story = @findings.story
  passed = story.cast.mentions.partition_point(it => it.tag.start < @caret())
  if @sentence_at_caret() is some(at) {
    (first, end) = story.mentions_in(at)
    for remark in story.sentences[at].remarks {
      if remark is :pronoun(word, person) and (passed == first or word == @word_at_caret()) {
        return person
      }
    }

    if passed == first and first < end { return story.cast.mentions[first].person }
  }

  story.cast.mentions.get(max(passed - 1, 0))?.person
}

fn App.word_at_caret(self) -> Text {
  (_, start) = unicode.split_suffix_where(@editor.before_cursor, unicode.is_letter)
  (end, _) = unicode.split_prefix_where(@editor.after_cursor, unicode.is_letter)
  "{start}{end}".lower_ascii()
}

// Returns the problem that's being reviewed, or the caret's, or else the first.
pub fn App.current_problem(self) -> Size? {
  if @mode is :reviewing(selected) { return selected }
  if @findings.problems.is_empty() { return none }
  sentence = @sentence_at_caret() else return 0
  @findings.problems.find_where(problem => problem.sentences.has(sentence)) else 0
}

fn App.start_review(edit self) {
  match @current_problem() {
    some(problem) => @mode = :reviewing(problem)
    none => @notice = "There are no problems to review."
  }
}

// Handles a key while a problem is being reviewed. Returns false for one that may scroll.
pub fn App.review(edit self, selected: Size, event: tui.Event) -> Bool {
  sentences = @findings.problems[selected].sentences
  match event {
    :key(:up, _) => @mode = :reviewing(max(selected - 1, 0))
    :key(:down, _) => @mode = :reviewing(min(selected + 1, @findings.problems.size - 1))
    :key(:enter, _) => @go_to_sentence(sentences[sentences.size - 1])
    :key(:char(digit), :plain) if digit is '1'..='9' => if sentences.get(Int(digit) - '1')
        is some(sentence) {
      @go_to_sentence(sentence)
    }
    :key(:char(letter), :plain) if letter is 'a'..='z' => if @suggestions().get(Int(letter) - 'a')
        is some(suggestion) {
      @accept(suggestion)
    }
    else => return false
  }

  true
}

fn App.go_to_sentence(edit self, sentence: Size) {
  @mode = :writing
  @move_to(@findings.story.sentences[sentence].start)
}

fn App.accept(edit self, suggestion: Suggestion) {
  before = copy @findings.story.cast.mentions[suggestion.mention].tag
  after = suggestion.new_tag(@findings.story.cast, @highest_number)
  @mode = :writing
  @notice = "{@text()[before.start..before.end]} is now {after}. Ctrl-Z undoes that."
  @put_tag(before.start, before.end, after)
}

// Returns what has been found so far for the current problem.
pub fn App.suggestions(self) -> List<Suggestion> {
  if @search is some((problem, search)) and @current_problem() == problem {
    search.found
  } else {
    []
  }
}

pub fn App.is_searching(self) -> Bool {
  current = @current_problem() else return false
  not (@search is some((problem, search)) and problem == current and search.is_done())
}

pub fn App.continue_search(edit self) {
  current = @current_problem() else return
  var search = match @search.take() {
    some((problem, begun)) if problem == current => begun
    else => Search.new(@findings.value, @findings.problems[current])
  }

  search.step(@findings.value)
  @search = (current, search)
}
