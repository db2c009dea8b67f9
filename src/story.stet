// A story as it's been read: its people, its sentences, and the facts that were recognized in them.
import ./facts { Clue, Event, Fact }
import ./gaps
import ./grammar { Occasion, Reader, Reading, Remark }
import ./people { Cast, Person, Sex }
import ./tags
import ./words

pub data Sentence {
  start: Size,
  end: Size,
  facts: List<Fact>,
  remarks: List<Remark>,
  // Those whom it only calls by a pronoun, and the latest sentence that tags each of them.
  antecedents: Map<Person, Size>,
  // The event of the sentence before that it counts from, as "two years later" may.
  counts_from: Event?,
}

pub data Story {
  text: Text,
  cast: Cast,
  sentences: List<Sentence>,
  occasions: List<Occasion>,
  // What the story first says of each person.
  sexes: Map<Person, Sex>,
}

pub fn Story.read(text: Str) -> Story {
  // Reading changes no word, and who is who comes from the tags alone.
  claim result.text == text and result.cast == Cast.of(tags.find_all(text))

  cast = Cast.of(tags.find_all(text))
  lower = text.lower_ascii()
  var passages = words.split(text, lower, cast.mentions)
  for edit passage in passages { grammar.place_qualifiers(edit passage) }

  var reader = Reader.new(cast.mentions), sentences = List<Sentence>()
  var latest_tags = Map<Person, Size>()
  for at, passage in passages {
    for token in passage.tokens {
      if token.mention is some(mention) { latest_tags[cast.mentions[mention].person] = at }
    }

    Reading { facts: found, remarks, counts_from, released } = reader.read(passage)
    if not released.is_empty() { sentences[at - 1].add_facts(released) }
    antecedents = find_antecedents(remarks, latest_tags, at)
    sentences.push(Sentence {
      start: passage.start,
      end: passage.end,
      facts: found,
      remarks,
      antecedents,
      counts_from,
    })
  }

  (occasions, sexes) = (copy reader.story.occasions, copy reader.story.sexes)
  Story { text, cast, sentences, occasions, sexes }
}

// "A emigrated, aged 20" says nothing of any year until the next sentence counts from it.
fn Sentence.add_facts(edit self, released: [Fact]) {
  for fact in released {
    @facts.push(fact)
    if fact is :aged(_, _, age) { @remarks.retain(remark => remark != grammar.unused_age(age)) }
  }
}

// Everyone whom a pronoun means has been tagged, in this sentence or an earlier one.
fn find_antecedents(
  remarks: [Remark],
  latest_tags: Map<Person, Size>,
  sentence: Size,
) -> Map<Person, Size> {
  var antecedents = Map<Person, Size>()
  for remark in remarks {
    :pronoun(_, person) = remark else continue
    if latest_tags[person] != sentence { antecedents[person] = latest_tags[person] }
  }

  antecedents
}

// Whether a clue's first sentence states it, and any others say who that one's pronouns are. A tie
// to an event of the sentence before also has that sentence, and may have its pronouns' too.
pub spec fn is_from_sentence(story: Story, clue: Clue) -> Bool {
  clue.sentences.size > 0
    and story.sentences.get(clue.sentences[0]) is some(sentence)
    and sentence.facts.has(clue.fact)
    and (if sentence.counts_back(clue.fact) {
      any at in clue.sentences { at + 1 == clue.sentences[0] }
    })
    and every at in clue.sentences[1..] {
      is_antecedent(sentence, at)
        or (sentence.counts_back(clue.fact) and is_origin(story, clue.sentences[0] - 1, at))
    }
}

pub fn Sentence.counts_back(self, fact: Fact) -> Bool {
  fact is :tied(_, _, origin) and @counts_from == origin
}

pub spec fn is_origin(story: Story, previous: Int, at: Size) -> Bool {
  at == previous or (story.sentences.get(previous) is some(told) and is_antecedent(told, at))
}

pub spec fn is_antecedent(sentence: Sentence, at: Size) -> Bool {
  any person: Person { sentence.antecedents.get(person) == at }
}

pub spec fn has_all_facts(story: Story, clues: [Clue]) -> Bool {
  every at, sentence in story.sentences {
    every fact in sentence.facts {
      any clue in clues { clue.fact == fact and clue.sentences.has(at) }
    }
  }
}

pub fn Story.clues(self) -> List<Clue> {
  claim has_all_facts(self, result) and every clue in result { is_from_sentence(self, clue) }

  var clues = List<Clue>()
  for at, sentence in @sentences {
    for fact in sentence.facts {
      var rests_on = [at] + @antecedents_of(sentence, fact)
      if sentence.counts_back(fact) { rests_on += @origins_of(at - 1, fact) }
      clues.push(Clue { fact, sentences: rests_on })
    }
  }

  clues
}

// A fact about "he" also rests on the sentence with his tag, which is where a mistake would be.
fn Story.antecedents_of(self, sentence: Sentence, fact: Fact) -> List<Size> {
  claim every at in result { is_antecedent(sentence, at) }

  if sentence.antecedents.is_empty() { return [] }
  @people_in(fact).filter_map(person => sentence.antecedents.get(person))
}

// A tie rests on the sentence that it counts from, and on whoever "he" was in "He died".
fn Story.origins_of(self, previous: Size, tie: Fact) -> List<Size> {
  claim result.has(previous) and every at in result { is_origin(self, previous, at) }

  :tied(_, _, origin) = tie else panic("only a tie counts from an event")
  told = @sentences[previous]
  [previous] + @people_at(origin).filter_map(person => told.antecedents.get(person))
}

pub fn Story.describe(self, fact: Fact) -> Text {
  match fact {
    :lived(person) => "{@title(person)} didn't die before being born"
    :dated(:birth(person), years) => "{@title(person)} was born in {years.describe()}"
    :dated(:death(person), years) => "{@title(person)} died in {years.describe()}"
    :dated(event, years) => "{@describe_event(event)} was in {years.describe()}"
    :tied(event, apart, origin) =>
      "{@describe_event(event)} was {gaps.describe(apart)} {@describe_origin(origin)}"
    :aged(person, event, age) => "{@title(person)} was {age.describe()} at {@describe_event(event)}"
    :alive(person, event) => "{@title(person)} was alive at {@describe_event(event)}"
    :buried(person, _) => "{@title(person)} had died before the burial"
    :married(a, b, _) => "{@title(a)} married {@title(b)}"
    :related(a, kinship, b) =>
      "{@title(a)} was the {kinship.describe(@sexes.get(a))} of {@title(b)}"
    :mother(mother, child) => "{@title(mother)} was the mother of {@title(child)}"
    :sex(person, sex) => "{@title(person)} was {sex.name}"
  }
}

fn Story.describe_event(self, event: Event) -> Text {
  match event {
    :birth(person) => "the birth of {@title(person)}"
    :death(person) => "the death of {@title(person)}"
    :occasion(number) => match @occasions[number] {
      :wedding(a, b) => "the wedding of {@title(a)} and {@title(b)}"
      :burial(person) => "the burial of {@title(person)}"
      :census => "the census"
      :own(person) => "the event for {@title(person)}"
      :other(_) => "the event"
    }
  }
}

fn Story.describe_origin(self, event: Event) -> Text {
  if event is :occasion(number) and @occasions[number] is :other(person) {
    return "the event just told of {@title(person)}"
  }

  @describe_event(event)
}

pub fn Story.title(self, person: Person) -> Text { @cast.title(person) }

// Returns the people that a fact is about.
pub fn Story.people_in(self, fact: Fact) -> List<Person> {
  match fact {
    :lived(person) | :buried(person, _) | :sex(person, _) => [person]
    :dated(event, _) => @people_at(event)
    :tied(event, _, origin) => @people_at(event) + @people_at(origin)
    :aged(person, event, _) | :alive(person, event) => [person] + @people_at(event)
    :married(a, b, _) | :related(a, _, b) | :mother(a, b) => [a, b]
  }
}

fn Story.people_at(self, event: Event) -> List<Person> {
  match event {
    :birth(person) | :death(person) => [person]
    :occasion(number) => match @occasions[number] {
      :wedding(a, b) => [a, b]
      :burial(person) | :own(person) => [person]
      :census | :other(_) => []
    }
  }
}

// Returns the position of a sentence's first mention, and the one after its last.
pub fn Story.mentions_in(self, sentence: Size) -> (Size, Size) {
  Sentence { start, end, .. } = @sentences[sentence]
  (
    @cast.mentions.partition_point(it => it.tag.start < start),
    @cast.mentions.partition_point(it => it.tag.start < end),
  )
}

// Returns a sentence on one line.
pub fn Story.quote(self, sentence: Size) -> Text {
  @text[@sentences[sentence].start..@sentences[sentence].end].words().list().join(" ")
}
