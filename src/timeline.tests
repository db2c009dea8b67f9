import ./dates { Age }
import ./facts { Event }

fn in_year(event: Event, year: Int) -> Fact { :dated(event, Range { first: year, last: year }) }

fn born(all: [Fact], person: Size) -> Text {
  Timeline.of(facts.slot_count(3, 3), all).possible[Event.birth(person).slot()].describe()
}

test "an age gives two birth years, and a second age may settle it" {
  census = [in_year(:occasion(0), 1851), Fact.aged(0, :occasion(0), Age { least: 30, most: 30 })]
  death = [in_year(:death(0), 1890), Fact.aged(0, :death(0), Age { least: 68, most: 68 })]
  expect born(census, 0) == "1820–1821"
  expect born(census[..] + death, 0) == "1821"
}

test "a child may be born the year after a parent dies, but no later" {
  all = [Fact.related(0, :ancestor(1), 1), in_year(:birth(0), 1800), in_year(:death(0), 1840)]
  expect born(all, 1) == "1801–1841"
}

test "the facts in a clash are set aside, and the others still count" {
  all = [
    Fact.lived(0),
    in_year(:birth(0), 1850),
    in_year(:death(0), 1840),
    in_year(:birth(1), 1799),
  ]
  timeline = Timeline.of(facts.slot_count(2, 0), all)
  expect timeline.clashes.map(clash => (clash.facts.sorted(), clash.excess)) == [([0, 1, 2], 10)]
  expect timeline.is_disputed == [false, true, true, false]
  expect born(all, 0) == "unknown" and born(all, 1) == "1799"
}
