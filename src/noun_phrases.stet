// The words that stand for people, and what's said of them in passing.
part of grammar

const titles = ["mr", "mrs", "miss", "dr", "rev", "capt", "old", "young", "little"]

fn Reader.subjects(edit self) -> List<Person>? { @people(may_have_commas: true, is_object: false) }

fn Reader.objects(edit self, may_have_commas: Bool) -> List<Person>? {
  @people(may_have_commas, is_object: true)
}

// Reads "A", "A and B" or "A, B and C".
fn Reader.people(edit self, may_have_commas: Bool, is_object: Bool) -> List<Person>? {
  var listed = try @person()
  var complete = copy listed, end = @mark()
  loop {
    is_last = @cursor.accept("and") or (may_have_commas and @cursor.accept(", and"))
    if not is_last and not (may_have_commas and @cursor.accept(",")) { break }
    listed += @person() else break

    // In "the son of A, and B died", B begins another clause.
    if is_object and is_verb(@cursor.peek()) { break }
    if is_last {
      (complete, end) = (listed, @mark())
      break
    }
  }

  @rewind(end)
  complete
}

fn Reader.person(edit self) -> List<Person>? {
  start = @mark()
  if @tagged() is some(person) and @cursor.peek() != "'s" {
    @asides(person)
    return [person]
  }

  @rewind(start)
  none
}

fn Reader.tagged(edit self) -> Person? {
  ahead = if titles.has(@cursor.peek()) { 1 } else { 0 }
  person = @mentions[try @cursor.mention(ahead)].person
  @cursor.at += ahead + 1
  person
}

// Reads what follows a name between commas or in parentheses.
fn Reader.asides(edit self, person: Person) {
  start = @cursor.at
  loop {
    before = @mark()
    if @cursor.accept("(") and @parenthesis(person) { continue }
    @rewind(before)
    if @cursor.accept(",") and @aside(person) { continue }
    @rewind(before)
    break
  }

  if @cursor.at > start and @cursor.peek() == "," and is_verb(@cursor.peek(1)) { @cursor.at += 1 }
}

fn Reader.aside(edit self, person: Person) -> Bool {
  // "At the age of" speaks of the subject, even after another name.
  if @cursor.peek() != "at" and @stated_age() is some(age) {
    @ages.push((person, age))
    return true
  }

  @cursor.accept_any(["born", "b"]) and @date_of(:birth(person))
}

fn Reader.parenthesis(edit self, person: Person) -> Bool {
  years = (dates.year_of(@cursor.peek()), dates.year_of(@cursor.peek(2)))
  if years is (some(born), some(died)) and @cursor.peek(1) is "-" | "–" and @cursor.peek(3) == ")" {
    @state(:dated(:birth(person), Range { first: born, last: born }))
    @state(:dated(:death(person), Range { first: died, last: died }))
    @cursor.at += 3
  }

  while @aside(person) or (@cursor.accept_any(["died", "d"]) and @date_of(:death(person))) {
    @cursor.skip_any([",", ";"])
  }

  while @cursor.peek() is not "" | "(" | ")" | "." { @skip_word() }
  @cursor.accept(")")
}

fn Reader.date_of(edit self, event: Event) -> Bool {
  date = dates.read_date(edit @cursor, may_be_bare: true) else return false
  if not date.is_census { @state(:dated(event, date.years)) }
  not date.is_census
}
