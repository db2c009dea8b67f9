import ./dates { Age }
import ./facts { Event, Fact }

fn in_year(event: Event, year: Int) -> Fact { :dated(event, Range { first: year, last: year }) }

fn clues_of(all: [Fact]) -> List<Clue> { all.map(fact => Clue { fact, sentences: [] }) }

fn born_by(all: [Fact], chosen: [Size], person: Size) -> Text {
  ranges(facts.slot_count(3, 3), clues_of(all), chosen)[Event.birth(person).slot()].describe()
}

fn born_by_all(all: [Fact], person: Size) -> Text {
  born_by(all, List.filled_by(all.size, at => at), person)
}

test "an age gives two birth years, and a second age may settle it" {
  census = [in_year(:occasion(0), 1851), Fact.aged(0, :occasion(0), Age { least: 30, most: 30 })]
  death = [in_year(:death(0), 1890), Fact.aged(0, :death(0), Age { least: 68, most: 68 })]
  expect born_by_all(census, 0) == "1820–1821"
  expect born_by_all(census[..] + death, 0) == "1821"
}

test "a child may be born the year after a parent dies, but no later" {
  all = [Fact.related(0, :ancestor(1), 1), in_year(:birth(0), 1800), in_year(:death(0), 1840)]
  expect born_by_all(all, 1) == "1801–1841"
}

test "a clash has just its clues, and the others still count without them" {
  all = [
    Fact.lived(0),
    in_year(:birth(0), 1850),
    in_year(:death(0), 1840),
    in_year(:birth(1), 1799),
  ]
  clashes = find_clashes(facts.slot_count(2, 0), clues_of(all), [0, 1, 2, 3])
  expect clashes.map(clash => (clash.clues.sorted(), clash.excess)) == [([0, 1, 2], 10)]
  expect born_by(all, [0, 3], 0) == "unknown" and born_by(all, [0, 3], 1) == "1799"
}
