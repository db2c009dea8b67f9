// The family tree that the clues describe, and the clues that no tree could hold. Clues are known
// by their positions.
import ./facts { Clue, Descent }
import ./people { Person, Sex }

// A relative, and the first clue that makes them one.
pub data Link { person: Person, clue: Size }

pub type Fault = own_ancestor | same_sex_parents(Sex) | third_parent | both_sexes | own_relative

// Clues that can't all be true of this person.
pub data Flaw { fault: Fault, person: Person, clues: List<Size> }

pub data Member {
  sex: (Sex, Size)? = none,
  parents: List<Link> = [],
  children: List<Person> = [],
  spouses: List<Link> = [],
  // Everyone who is stated to be a parent, a grandparent and so on.
  elders: List<Link> = [],
  has_descendants: Bool = false,
}

// A clue that would put a flaw in the tree is left out of it, so nobody in `members` has more than
// two parents or is their own ancestor.
pub data Family { members: List<Member>, flaws: List<Flaw> = [] }

pub fn Family.of(size: Size, clues: [Clue]) -> Family {
  var family = Family { members: List.filled(size, Member {}) }
  for at, clue in clues {
    if clue.fact is :sex(person, sex) { family.add_sex(person, sex, at) }
  }

  for at, clue in clues {
    match clue.fact {
      _ if clue.fact.descent() is some(descent) => family.add_descent(descent, at)
      :married(a, b, _) | :related(a, _, b) if a == b =>
        family.flaws.push(Flaw { fault: :own_relative, person: a, clues: [at] })
      :married(a, b, _) if not has_link(family.members[a].spouses, b) => {
        family.members[a].spouses.push(Link { person: b, clue: at })
        family.members[b].spouses.push(Link { person: a, clue: at })
      }
      else => {}
    }
  }

  family
}

pub fn has_link(links: [Link], person: Person) -> Bool { links.any(link => link.person == person) }

pub fn Family.sex(self, person: Person) -> Sex? { @members[person].sex.map(stated => stated.0) }

pub fn Family.parents(self, person: Person) -> [Link] { @members[person].parents }

fn Family.add_sex(edit self, person: Person, sex: Sex, clue: Size) {
  match @members[person].sex {
    none => @members[person].sex = (sex, clue)
    some((known, first)) => if known != sex {
      @flaws.push(Flaw { fault: :both_sexes, person, clues: [first, clue] })
    }
  }
}

fn Family.add_descent(edit self, descent: Descent, clue: Size) {
  Descent { elder, younger, generations } = descent
  if @line_up_to(younger, elder) is some(line) {
    @flaws.push(Flaw { fault: :own_ancestor, person: younger, clues: line + [clue] })
    return
  }

  link = Link { person: elder, clue }
  if generations == 1 and not has_link(@parents(younger), elder) {
    if @parent_flaw(younger, link) is some(flaw) {
      @flaws.push(flaw)
      return
    }

    @members[younger].parents.push(link)
    @members[elder].children.push(younger)
  }

  if not has_link(@members[younger].elders, elder) { @members[younger].elders.push(link) }
  @members[elder].has_descendants = true
}

fn Family.parent_flaw(self, child: Person, added: Link) -> Flaw? {
  parents = @parents(child)
  for parent in parents {
    if @members[parent.person].sex is some((sex, one))
        and @members[added.person].sex is some((added_sex, other))
        and sex == added_sex {
      clues: List<Size> = [parent.clue, added.clue, one, other]
      return Flaw { fault: :same_sex_parents(sex), person: child, clues }
    }
  }

  if parents.size < 2 { return none }
  Flaw { fault: :third_parent, person: child, clues: parents.map(it => it.clue) + [added.clue] }
}

// Returns the clues of the shortest line from `start` up to `ancestor`, if there's one.
fn Family.line_up_to(self, ancestor: Person, start: Person) -> List<Size>? {
  if ancestor != start and not @members[ancestor].has_descendants { return none }
  ancestry = Ancestry.of(start, person => @members[person].elders)
  if ancestry.steps.has(ancestor) { ancestry.clues_to(ancestor) } else { none }
}

// How an ancestor is reached: from `below`, which is none for the person at the start.
pub data Step { depth: Size, below: Link? }

// A person and all of their ancestors, the nearest first.
pub data Ancestry { steps: Map<Person, Step> }

pub fn Ancestry.of(start: Person, elders_of: fn(Person) -> List<Link>) -> Ancestry {
  var steps = Map<Person, Step>(), waiting = Deque<Person>()
  steps[start] = Step { depth: 0, below: none }
  waiting.push_back(start)
  while waiting.pop_front() is some(person) {
    for elder in elders_of(person) {
      if steps.has(elder.person) { continue }
      below = Link { person, clue: elder.clue }
      steps[elder.person] = Step { depth: steps[person].depth + 1, below }
      waiting.push_back(elder.person)
    }
  }

  Ancestry { steps }
}

pub fn Ancestry.clues_to(self, ancestor: Person) -> List<Size> {
  var clues = List<Size>(), person = ancestor
  while @steps[person].below is some(link) {
    clues.push(link.clue)
    person = link.person
  }

  clues
}
