// The close relatives that some sentences have given each person. Unlike the tree, this grows as
// the story is read, and doesn't ask whether they could all be true.
import ./facts { Fact }
import ./kinship { Kinship }
import ./people { Person }
import ./pronouns { Who }

// For each person or unread pronoun, what they are and to whom.
pub type CloseKin { links: Map<Who, List<(Kinship, Who)>> }

pub fn CloseKin.new() -> CloseKin { CloseKin { links: Map() } }

pub fn CloseKin.add(edit self, found: [Fact]) {
  for fact in found {
    if close_relation(fact) is some((a, kinship, b)) { @link(:tagged(a), kinship, :tagged(b)) }
  }
}

// Returns what one person is to another, if a fact makes them close kin.
pub fn close_relation(fact: Fact) -> (Person, Kinship, Person)? {
  match fact {
    :married(a, b, _) => (a, :spouse, b)
    :related(a, kinship, b)
      if kinship is :ancestor(1) | :descendant(1) | :sibling | :half_sibling => (a, kinship, b)
    else => none
  }
}

pub fn CloseKin.link(edit self, a: Who, kinship: Kinship, b: Who) {
  @links.get_or_insert(a, []).push((kinship, b))
  @links.get_or_insert(b, []).push((kinship.reversed(), a))
}

// Returns a person's spouses, parents, children, brothers and sisters, and the other parents of
// their children, by all of these `sources` together.
pub fn relatives(sources: [read CloseKin], person: Who) -> List<Who> {
  var found = List<Who>()
  for (kinship, other) in links_of(sources, person) {
    found.push(other)

    // Two children or siblings of one person are siblings too.
    if kinship is :spouse | :half_sibling { continue }
    for (back, third) in links_of(sources, other) {
      if back == kinship.reversed() and third != person { found.push(third) }
    }
  }

  found
}

fn links_of(sources: [read CloseKin], person: Who) -> List<(Kinship, Who)> {
  sources.flat_map(it => it.links.get(person) else [])
}
