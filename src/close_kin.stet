// The close relatives that some sentences have given each person. Unlike the tree, this grows as
// the story is read, and doesn't ask whether they could all be true.
import ./facts { Fact }
import ./kinship { Kinship }
import ./people { Person }

// For each person, what they are and to whom.
pub type CloseKin { links: Map<Person, List<(Kinship, Person)>> }

pub fn CloseKin.new() -> CloseKin { CloseKin { links: Map() } }

pub fn CloseKin.add(edit self, found: [Fact]) {
  for fact in found {
    match fact {
      :married(a, b, _) => @link(a, :spouse, b)
      :related(a, kinship, b)
        if kinship is :ancestor(1) | :descendant(1) | :sibling | :half_sibling =>
          @link(a, kinship, b)
      else => {}
    }
  }
}

fn CloseKin.link(edit self, a: Person, kinship: Kinship, b: Person) {
  @links.get_or_insert(a, []).push((kinship, b))
  @links.get_or_insert(b, []).push((kinship.reversed(), a))
}

// Returns a person's spouses, parents, children, brothers and sisters, and the other parents of
// their children, by all of these `sources` together.
pub fn relatives(sources: [read CloseKin], person: Person) -> List<Person> {
  var found = List<Person>()
  for (kinship, other) in links_of(sources, person) {
    found.push(other)

    // Two children or siblings of one person are siblings too.
    if kinship is :spouse | :half_sibling { continue }
    for (back, third) in links_of(sources, other) {
      if back == kinship.reversed() and third != person { found.push(third) }
    }
  }

  found
}

fn links_of(sources: [read CloseKin], person: Person) -> List<(Kinship, Person)> {
  sources.flat_map(it => it.links.get(person) else [])
}
