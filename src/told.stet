// Works out which event "two years later" counts from. If that could be two, it's neither.
import ./facts { Event, Fact }

// Something that a sentence has told of, from the token at this place.
pub data Told {
  at: Size,
  // This is none for an event that wasn't recognized, and for a year or a gap that was left unread.
  event: Event? = none,
  is_dated: Bool = false,
  // Whether it's only told in passing, as in "A, born in 1820, married B".
  is_aside: Bool = false,
  // What's known of an event with no date. It's only stated if something counts from the event.
  held: List<Fact> = [],
}

// Returns the one event that's told, if there's no other and nothing unread.
pub fn only_event(told: [Told]) -> Event? {
  claim every event: Event {
    (result == event) == (told.size > 0 and every it in told { it.event == event })
  }

  first = try (try told.first()).event
  if told.all(it => it.event == first) { first } else { none }
}
