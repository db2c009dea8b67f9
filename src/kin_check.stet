// Checks a phrase such as "her first cousin" against the family tree.
//
// Two people can be related in more than one way, and a tree has gaps. So a phrase is impossible
// only when every ancestor who could make it true is known.
import ./family { Ancestry, Family, has_link }
import ./kinship { Kinship }
import ./people { Person }

// The lists are the clues that the verdict rests on.
pub type Verdict =
  | confirmed
  // The tree doesn't say yet.
  | open
  // The tree relates them in this other way, or keeps them apart, but it has gaps.
  | doubtful(Kinship?, List<Size>)
  | impossible(Kinship?, List<Size>)

// Checks that `a` is this to `b`.
pub fn check(tree: Family, a: Person, kinship: Kinship, b: Person) -> Verdict {
  // However much of the tree is known, a marriage that isn't in it could make an aunt or an uncle.
  claim if kinship is :aunt(_) | :niece(_) { result is not :impossible(..) }

  if is_shown(tree, a, kinship, b) { return :confirmed }

  nearest = nearest_relation(tree, a, b)
  if kinship is :any_cousin and nearest is some((:cousin(..), _)) { return :confirmed }
  if ruled_out(tree, a, kinship, b) is some(clues) {
    return :impossible(nearest.map(it => it.0), clues)
  }

  if nearest is some((actual, clues)) {
    // They share one parent, and the others aren't known.
    if kinship is :half_sibling and actual is :sibling { return :open }
    return :doubtful(actual, clues)
  }

  if kinship is :sibling | :half_sibling and have_different_parents(tree, a, b) {
    return :doubtful(none, parent_clues(tree, a) + parent_clues(tree, b))
  }

  :open
}

// Returns how many generations each of the two may be below the ancestor that they share.
fn depths(kinship: Kinship) -> List<(Size, Size)> {
  match kinship {
    :ancestor(generations) => [(0, generations)]
    :descendant(generations) => [(generations, 0)]
    :sibling | :half_sibling => [(1, 1)]
    :aunt(generations) => [(1, generations + 1)]
    :niece(generations) => [(generations + 1, 1)]
    :cousin(degree, removed) => [
      (degree + 1, degree + 1 + removed),
      (degree + 1 + removed, degree + 1),
    ]
    :spouse | :any_cousin => []
  }
}

fn is_shown(tree: Family, a: Person, kinship: Kinship, b: Person) -> Bool {
  match kinship {
    :half_sibling =>
      shared_parents(tree, a, b) == 1 and tree.parents(a).size + tree.parents(b).size == 4
    // An uncle may be an aunt's husband.
    :aunt(generations) =>
      with_spouses(tree, a).any(it => lines_meet(tree, it, 1, b, generations + 1))
    :niece(generations) => is_shown(tree, b, :aunt(generations), a)
    else => depths(kinship).any(((mine, theirs)) => lines_meet(tree, a, mine, b, theirs))
  }
}

fn with_spouses(tree: Family, person: Person) -> List<Person> {
  tree.members[person].spouses.map(link => link.person) + [person]
}

fn shared_parents(tree: Family, a: Person, b: Person) -> Int {
  tree.parents(a).count(parent => has_link(tree.parents(b), parent.person))
}

// Whether lines of these lengths lead up to one ancestor without meeting sooner. Siblings share
// their grandparents, but that doesn't make them cousins.
fn lines_meet(tree: Family, a: Person, mine: Size, b: Person, theirs: Size) -> Bool {
  if not generation(tree, a, mine).has_any(generation(tree, b, theirs)) { return false }

  together = min(mine, theirs)
  var pairs = Set<(Person, Person)>()
  for x in generation(tree, a, mine - together) {
    for y in generation(tree, b, theirs - together) { pairs.add((x, y)) }
  }

  for _ in 0..together {
    for (x, y) in replace(edit pairs, Set()) {
      if x == y { continue }
      for above_x in tree.parents(x) {
        for above_y in tree.parents(y) { pairs.add((above_x.person, above_y.person)) }
      }
    }
  }

  pairs.any(((x, y)) => x == y)
}

// Returns the ancestors who are exactly this many generations above someone.
pub fn generation(tree: Family, person: Person, depth: Size) -> Set<Person> {
  var found = Set.of([person])
  for _ in 0..depth { found = parents_of_all(tree, found) }
  found
}

fn parents_of_all(tree: Family, children: Set<Person>) -> Set<Person> {
  Set.of(children.keys().flat_map(child => tree.parents(child).map(link => link.person)))
}

// For a phrase that the tree doesn't show, returns the clues that leave no room for it.
fn ruled_out(tree: Family, a: Person, kinship: Kinship, b: Person) -> List<Size>? {
  // A marriage that the story hasn't mentioned could make an uncle, and a cousin may be distant.
  if kinship is :aunt(_) | :niece(_) | :any_cousin | :spouse { return none }

  var clues = List<Size>()
  for (mine, theirs) in depths(kinship) {
    clues += try full_pedigree(tree, a, mine)
    clues += try full_pedigree(tree, b, theirs)
  }

  clues
}

// Returns the clues that give all of someone's ancestors up to this depth, if they're all known.
fn full_pedigree(tree: Family, person: Person, depth: Size) -> List<Size>? {
  var clues = List<Size>(), children = Set.of([person])
  for _ in 0..depth {
    for child in children {
      if tree.parents(child).size < 2 { return none }
      clues += parent_clues(tree, child)
    }

    children = parents_of_all(tree, children)
  }

  clues
}

fn parent_clues(tree: Family, child: Person) -> List<Size> {
  tree.parents(child).map(link => link.clue)
}

// One's father and the other's mother could be a couple, but not two fathers.
fn have_different_parents(tree: Family, a: Person, b: Person) -> Bool {
  match (tree.parents(a), tree.parents(b)) {
    ([], _) | (_, []) => false
    ([x], [y]) => tree.sex(x.person) is some(sex) and tree.sex(y.person) == sex
    else => true
  }
}

// Returns what `a` is to `b` through their nearest shared ancestor, and the clues that say so.
fn nearest_relation(tree: Family, a: Person, b: Person) -> (Kinship, List<Size>)? {
  mine = Ancestry.of(tree.members, a, :parents)
  theirs = Ancestry.of(tree.members, b, :parents)
  shared = mine.steps.keys().filter(person => theirs.steps.has(person))
  nearest = try shared.min_by(person => mine.steps[person].depth + theirs.steps[person].depth)
  kinship = Kinship.by_blood(mine.steps[nearest].depth, theirs.steps[nearest].depth)
  (kinship, mine.clues_to(nearest) + theirs.clues_to(nearest))
}
