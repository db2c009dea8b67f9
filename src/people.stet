// The people of a story, and who each tag stands for.
import unicode
import ./tags { Tag }

// A position in the list of people. Unlike a tag's number, it can change with any edit.
pub type Person = Size

pub type Sex = female | male

// A tag, and the person that it stands for.
pub data Mention { tag: Tag, person: Person }

pub data Cast {
  // Each person's tag number.
  numbers: List<Int> = [],
  // The labels that each person has been given, without repeats, in the order of the story.
  labels: List<List<Text>> = [],
  mentions: List<Mention> = [],
}

pub fn Cast.of(found: [Tag]) -> Cast {
  claim result.mentions.size == found.size
  claim every i in 0..found.size { result.mentions[i].tag == found[i] }

  // Two tags are one person exactly when they have one number, whatever their labels say.
  claim every i in 0..found.size {
    every j in 0..found.size {
      (result.mentions[i].person == result.mentions[j].person)
        == (found[i].number == found[j].number)
    }
  }

  var cast = Cast {}, by_number = Map<Int, Person>()
  for done, tag in found {
    invariant cast.mentions.size == done and cast.labels.size == cast.numbers.size
    invariant every number, person in by_number {
      person < cast.numbers.size and cast.numbers[person] == number
    }

    invariant every i in 0..done {
      cast.mentions[i].tag == found[i] and by_number.get(found[i].number) == cast.mentions[i].person
    }

    if not by_number.has(tag.number) {
      by_number[tag.number] = cast.numbers.size
      cast.numbers.push(tag.number)
      cast.labels.push([])
    }

    person = by_number[tag.number]
    cast.labels[person].push_unique(tag.label)
    cast.mentions.push(Mention { tag, person })
  }

  cast
}

pub fn Cast.size(self) -> Size { @numbers.size }

// Returns a number that nobody in the story has, and that's above `used`.
pub fn Cast.fresh_number(self, used: Int) -> Int {
  claim result > used and not @numbers.has(result)

  max(@numbers.max() else 0, used) + 1
}

// Returns the person's first label of the most words, preferring a name to words such as "she" or
// "the miller".
pub fn Cast.name(self, person: Person) -> Str {
  labels = @labels[person]
  best = labels.find_min_by(label => (not is_name(label), -label.words().count()))
  labels[best else panic("everyone has a tag")]
}

// Namesakes are common, so a name is never shown without its number.
pub fn Cast.title(self, person: Person) -> Text { "{@name(person)} #{@numbers[person]}" }

// Returns the label for a tag that's given to this person. Words such as "John" or "he" that suit
// them too are kept.
pub fn Cast.label_for(self, person: Person, label: Str) -> Text {
  name = @name(person)
  suits = not is_name(label)
    or @labels[person].has(label)
    or label.words().all(word => name.words().has(word))
  if suits { label } else { name }
}

pub table pronoun_sex(word: Str) -> Sex? {
  "he" or "him" or "his" => :male
  "she" or "her"         => :female
  else                   => none
}

pub fn is_pronoun(label: Str) -> Bool { pronoun_sex(label.lower_ascii()) is not none }

pub fn is_name(label: Str) -> Bool {
  first = label.chars.first() else return false
  not is_pronoun(label) and not unicode.is_lower(first)
}
