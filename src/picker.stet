// Chooses who a new tag stands for. A name that matches never decides that by itself.
import unicode
import ./findings { Findings }
import ./people { Cast, Person }
import ./tags { Tag }

pub type Choice = existing(Person) | someone_new

pub type Picker {
  // The tag that's being given to someone else, if this isn't for a new one.
  pub readonly replaces: Tag?,
  // All that's been typed or pasted since the @.
  pub readonly query: Text = "",
  // Those who were mentioned most lately come first, and someone new comes last.
  pub readonly choices: List<Choice> = [],
  pub readonly selected: Size? = none,
}

pub fn Picker.new(findings: Findings, caret: Size, replaces: Tag?) -> Picker {
  var picker = Picker { replaces }
  picker.search(findings, caret, replaces?.label else "")
  picker
}

pub fn Picker.search(edit self, findings: Findings, caret: Size, query: Str) {
  // Typing a name never selects someone who is already in the story.
  claim if @selected is some(at) { @choices.get(at) == :someone_new }

  @query = query
  label = @label()
  sex = people.pronoun_sex(label.lower_ascii())
  wanted = keys(label)
  cast = findings.story.cast
  matching = by_nearness(cast, caret).filter(person => {
    if sex is some(stated) { return (findings.family.sex(person) else stated) == stated }
    known = cast.labels[person].flat_map(it => keys(it)) + [Text("#{cast.numbers[person]}")]
    wanted.all(start => known.any(key => key.starts_with(start)))
  })

  @choices = matching.map(person => Choice.existing(person))
  @selected = none
  if not label.is_empty() and sex is none and not label.contains("#") {
    if matching.is_empty() { @selected = @choices.size }
    @choices.push(:someone_new)
  }
}

// Returns the query as a tag can hold it, on one line and with no brackets.
pub fn Picker.label(self) -> Text {
  @query.replace("[", "").replace("]", "").words().list().join(" ")
}

// Returns the words that go into the story if nobody is chosen, so that an @ can be written too.
pub fn Picker.plain_text(self) -> Text {
  if @replaces is none { "@{@query}" } else { "" }
}

fn keys(label: Str) -> List<Text> { label.words().map(word => unicode.lower(word)) }

fn by_nearness(cast: Cast, caret: Size) -> List<Person> {
  split = cast.mentions.partition_point(it => it.tag.start < caret)
  var seen = Set<Person>()
  for mention in reverse cast.mentions[..split] { seen.add(mention.person) }
  for mention in cast.mentions[split..] { seen.add(mention.person) }
  seen.keys()
}

// The selection goes round, so that Up from nothing is someone new.
pub fn Picker.move(edit self, is_down: Bool) {
  if @choices.is_empty() { return }
  from = @selected else (if is_down { -1 } else { 0 })
  @selected = (from + (if is_down { 1 } else { -1 })).floor_mod(@choices.size)
}

// Returns the tag for the selected choice. Someone new gets a number above `used`.
pub fn Picker.tag(self, cast: Cast, used: Int) -> Text? {
  label = @label()
  match @choices[try @selected] {
    :someone_new => tags.written(label, cast.fresh_number(used))
    :existing(person) => {
      is_whole = people.is_pronoun(label) or (people.is_name(label) and not label.contains("#"))
      tags.written(
        if is_whole { cast.label_for(person, label) } else { cast.name(person) },
        cast.numbers[person],
      )
    }
  }
}
