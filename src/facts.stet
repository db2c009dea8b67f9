// What a sentence can be recognized to say, and what that means for the years.
import ./dates { Age }
import ./kinship { Kinship }
import ./limits { Limit, Range, Years, includes, meets, year_at }
import ./people { Person, Sex }

// An occasion is any other event, such as a wedding or a census. The story numbers them.
pub type Event = birth(Person) | death(Person) | occasion(Size)

pub type Fact =
  // This goes without saying for everyone: they didn't die before they were born.
  | lived(Person)
  | dated(Event, Range)
  // The first event is this many years after the second, or before it if they're negative.
  | tied(Event, Range, Event)
  | aged(Person, Event, Age)
  | alive(Person, Event)
  | buried(Person, Event)
  | married(Person, Person, Event)
  // The first person is this to the second.
  | related(Person, Kinship, Person)
  | sex(Person, Sex)
  // No one sentence needs to say this: it's a parent who is known to be female, and her child.
  | mother(Person, Person)

// A fact, and the positions of the sentences that it rests on. The first is the one that states it.
pub data Clue { fact: Fact, sentences: List<Size> }

// Where an event's year is kept.
pub fn Event.slot(self) -> Size {
  claim result == slot_of(self)

  match self {
    :birth(person) => 3 * person + 1
    :death(person) => 3 * person + 2
    :occasion(number) => 3 * number + 3
  }
}

// No event is mixed up with another, or with the calendar's year 0.
pub proof fn slots_are_apart(a: Event, b: Event) {
  claim slot_of(a) > 0 and (slot_of(a) == slot_of(b)) == (a == b)
}

pub fn slot_count(people: Size, occasions: Size) -> Size {
  claim result > 3 * people

  3 * max(people, occasions) + 1
}

spec fn year(years: Years, event: Event) -> Int { year_at(years, slot_of(event)) }

pub spec fn slot_of(event: Event) -> Int {
  match event {
    :birth(person) => 3 * person + 1
    :death(person) => 3 * person + 2
    :occasion(number) => 3 * number + 3
  }
}

// Whether a fact could be true, if each event happened in the year that `years` gives it.
pub spec fn allows(fact: Fact, years: Years) -> Bool {
  match fact {
    :lived(person) => year(years, :birth(person)) <= year(years, :death(person))
    :dated(event, range) => includes(range, year(years, event))
    :tied(event, apart, origin) => includes(apart, year(years, event) - year(years, origin))
    :aged(person, event, age) => {
      // That year's birthday may have come, or not yet.
      after_birthday = year(years, event) - year(years, :birth(person))
      is_living(years, person, event)
        and age.least <= after_birthday
        and (if age.most is some(most) { after_birthday - 1 <= most })
    }
    :alive(person, event) => is_living(years, person, event)
    :buried(person, event) => year(years, :death(person)) <= year(years, event)
    :married(a, b, wedding) => is_living(years, a, wedding) and is_living(years, b, wedding)
    :related(elder, :ancestor(generations), younger) => descends(years, elder, younger, generations)
    :related(younger, :descendant(generations), elder) =>
      descends(years, elder, younger, generations)
    :mother(mother, child) =>
      descends(years, mother, child, 1) and is_living(years, mother, :birth(child))
    :related(..) | :sex(..) => true
  }
}

// Whether the clues at the chosen positions could all be true in these years. Taken together they
// say more than each alone: a parent whom one of them calls female is alive at her child's birth.
pub spec fn agree(clues: [Clue], chosen: [Size], years: Years) -> Bool {
  year_at(years, 0) == 0 and every at in chosen {
    at < clues.size and allows(clues[at].fact, years) and match clues[at].fact {
      :related(parent, :ancestor(1), child)
        | :related(child, :descendant(1), parent) => if is_called_female(clues, chosen, parent) {
          is_living(years, parent, :birth(child))
        }
      else => true
    }
  }
}

pub spec fn could_be_true(clues: [Clue], chosen: [Size]) -> Bool {
  any years: Years { agree(clues, chosen, years) }
}

pub spec fn is_called_female(clues: [Clue], chosen: [Size], person: Person) -> Bool {
  any at in chosen { at < clues.size and clues[at].fact == :sex(person, :female) }
}

pub spec fn is_living(years: Years, person: Person, event: Event) -> Bool {
  year(years, :birth(person)) <= year(years, event) <= year(years, :death(person))
}

// A parent is born in an earlier year than their child, who may be born the year after they die.
spec fn descends(years: Years, elder: Person, younger: Person, generations: Int) -> Bool {
  year(years, :birth(elder)) + generations <= year(years, :birth(younger))
    and (if generations == 1 {
      year(years, :birth(younger)) <= year(years, :death(elder)) + 1
    })
}

pub fn Fact.limits(self) -> List<Limit> {
  claim every years: Years {
    if year_at(years, 0) == 0 {
      allows(self, years) == every limit in result { meets(years, limit) }
    }
  }

  match self {
    :lived(person) => [gap(:birth(person), :death(person), 0)]
    :dated(event, range) => {
      var found = List<Limit>()
      if range.first is some(first) {
        found.push(Limit { early: 0, late: event.slot(), gap: first })
      }

      if range.last is some(last) {
        found.push(Limit { early: event.slot(), late: 0, gap: -last })
      }

      found
    }
    :tied(event, apart, origin) => {
      var found = List<Limit>()
      if apart.first is some(first) { found.push(gap(origin, event, first)) }
      if apart.last is some(last) { found.push(gap(event, origin, -last)) }
      found
    }
    :aged(person, event, age) => {
      old_enough = gap(:birth(person), event, max(age.least, 0))
      living = gap(event, :death(person), 0)
      most = age.most else return [old_enough, living]
      [old_enough, gap(event, :birth(person), -most - 1), living]
    }
    :alive(person, event) => [gap(:birth(person), event, 0), gap(event, :death(person), 0)]
    :buried(person, event) => [gap(:death(person), event, 0)]
    :married(a, b, wedding) => [
      gap(:birth(a), wedding, 0),
      gap(wedding, :death(a), 0),
      gap(:birth(b), wedding, 0),
      gap(wedding, :death(b), 0),
    ]
    :related(..) => {
      Descent { elder, younger, generations } = @descent() else return []
      order = gap(:birth(elder), :birth(younger), generations)
      if generations == 1 { [order, gap(:birth(younger), :death(elder), -1)] } else { [order] }
    }
    :mother(mother, child) => [
      gap(:birth(mother), :birth(child), 1),
      gap(:birth(child), :death(mother), 0),
    ]
    :sex(..) => []
  }
}

// `late` is at least this many years after `early`.
pub fn gap(early: Event, late: Event, years: Int) -> Limit {
  Limit { early: early.slot(), late: late.slot(), gap: years }
}

pub data Descent { elder: Person, younger: Person, generations: Size }

pub fn Fact.descent(self) -> Descent? {
  match self {
    :related(elder, :ancestor(generations), younger) => Descent { elder, younger, generations }
    :related(younger, :descendant(generations), elder) => Descent { elder, younger, generations }
    :mother(elder, younger) => Descent { elder, younger, generations: 1 }
    else => none
  }
}
