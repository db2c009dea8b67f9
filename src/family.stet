// The family tree that the clues describe, and the clues that no tree could hold. Clues are known
// by their positions.
part family_rules

import ./facts { Clue, Descent, Fact }
import ./people { Person, Sex }

// A relative, and the first clue that makes them one.
pub data Link { person: Person, clue: Size }

pub type Fault = own_ancestor | same_sex_parents(Sex) | third_parent | both_sexes | own_relative

// Clues that can't all be true of this person.
pub data Flaw { fault: Fault, person: Person, clues: List<Size> }

pub data Member {
  sex: (Sex, Size)? = none,
  parents: List<Link> = [],
  children: List<Person> = [],
  spouses: List<Link> = [],
  // Everyone who is stated to be a parent, a grandparent and so on.
  elders: List<Link> = [],
  has_descendants: Bool = false,
}

// A clue that would put a flaw in the tree is left out of it, so nobody in `members` has more than
// two parents or is their own ancestor.
pub data Family { members: List<Member>, flaws: List<Flaw> = [] }

pub fn Family.of(size: Size, clues: [Clue]) -> Family {
  // The tree has only what the clues say, and every clue is in the tree or else in a real flaw.
  claim result.members.size == size
  claim every person, member in result.members { is_stated(member, person, clues) }
  claim every at, clue in clues {
    is_in_tree(result.members, clue.fact) or is_blamed(result.flaws, at)
  }

  claim every flaw in result.flaws { is_real(flaw, clues) }
  claim every member in result.members { has_fit_parents(result.members, member) }

  // No way of being one's own ancestor is missed.
  claim every line: List<Size> {
    every person: Person {
      if makes_own_ancestor(clues, line, person) {
        any at in line { is_blamed(result.flaws, at) }
      }
    }
  }

  var family = Family { members: List.filled(size, Member {}) }
  for at, clue in clues {
    if clue.fact is :sex(person, sex) { family.add_sex(person, sex, at, clues) }
  }

  for at, clue in clues {
    invariant every done in 0..clues.size {
      if done < at or clues[done].fact is :sex(..) {
        is_in_tree(family.members, clues[done].fact) or is_blamed(family.flaws, done)
      }
    }

    match clue.fact {
      _ if clue.fact.descent() is some(descent) => family.add_descent(descent, at, clues)
      :married(a, b, _) | :related(a, _, b) if a == b =>
        family.add_flaw(Flaw { fault: :own_relative, person: a, clues: [at] }, clues)
      :married(a, b, _) => family.add_couple(a, b, at, clues)
      else => {}
    }
  }

  prove every ranks: Ranks {
    every line: List<Size> {
      every person: Person {
        if is_ranked(family.members, ranks)
            and makes_own_ancestor(clues, line, person)
            and every at in line { not is_blamed(family.flaws, at) } {
          false
        }
      }
    }
  } by {
    ranks_rise(family.members, ranks, clues, line, person, person)
  }

  family
}

pub fn has_link(links: [Link], person: Person) -> Bool { links.any(link => link.person == person) }

pub fn Family.sex(self, person: Person) -> Sex? { @members[person].sex.map(stated => stated.0) }

pub fn Family.parents(self, person: Person) -> [Link] { @members[person].parents }

// Here and below, `clues` is only for the claims.
fn Family.add_flaw(edit self, take flaw: Flaw, clues: [Clue]) {
  proved require is_sound(self, clues) and is_real(flaw, clues)
  claim is_sound(self, clues) and has_grown(old self, self) and identical(@members, old @members)
  claim every at in (old flaw).clues { is_blamed(@flaws, at) }

  @flaws.push(flaw)
}

fn Family.add_sex(edit self, person: Person, sex: Sex, clue: Size, clues: [Clue]) {
  proved require is_sound(self, clues) and says_sex(clues, clue, person, sex)
  claim is_sound(self, clues) and has_grown(old self, self)
  claim sex_in(@members, person) == sex or is_blamed(@flaws, clue)
  claim every at, member in @members {
    member.parents == (old @members)[at].parents and member.elders == (old @members)[at].elders
  }

  match @members[person].sex {
    none => @members[person].sex = (sex, clue)
    some((known, first)) => if known != sex {
      @add_flaw(Flaw { fault: :both_sexes, person, clues: [first, clue] }, clues)
    }
  }
}

fn Family.add_couple(edit self, a: Person, b: Person, clue: Size, clues: [Clue]) {
  proved require is_sound(self, clues)
    and says_married(clues, clue, a, b)
    and is_well_formed(@members)
  claim is_sound(self, clues) and has_grown(old self, self) and is_well_formed(@members)
  claim a < @members.size and links_to(@members[a].spouses, b)

  if has_link(@members[a].spouses, b) { return }
  @members[a].spouses.push(Link { person: b, clue })
  @members[b].spouses.push(Link { person: a, clue })
}

fn Family.add_descent(edit self, descent: Descent, clue: Size, clues: [Clue]) {
  proved require is_sound(self, clues) and is_well_formed(@members)
  proved require says_descent(clues, clue, descent.elder, descent.younger)
  proved require if descent.generations == 1 {
    says_parent(clues, clue, descent.elder, descent.younger)
  }

  claim is_sound(self, clues) and has_grown(old self, self) and is_well_formed(@members)
  claim has_elder(@members, descent.elder, descent.younger, descent.generations)
    or is_blamed(@flaws, clue)

  Descent { elder, younger, generations } = descent
  if @line_up_to(younger, elder, clues) is some(line) {
    return @add_flaw(Flaw { fault: :own_ancestor, person: younger, clues: line + [clue] }, clues)
  }

  link = Link { person: elder, clue }
  if generations == 1 and not has_link(@parents(younger), elder) {
    if @parent_flaw(younger, link, clues) is some(flaw) { return @add_flaw(flaw, clues) }

    @members[younger].parents.push(link)
    @members[elder].children.push(younger)
  }

  if not has_link(@members[younger].elders, elder) { @members[younger].elders.push(link) }
  @members[elder].has_descendants = true
  prove every ranks: Ranks {
    if is_ranked(old @members, ranks) and rank(ranks, elder) < rank(ranks, younger) {
      is_ranked(@members, ranks)
    }
  }
}

fn Family.parent_flaw(self, child: Person, added: Link, clues: [Clue]) -> Flaw? {
  proved require is_sound(self, clues) and says_parent(clues, added.clue, added.person, child)
  proved require child < @members.size
    and has_fit_parents(@members, @members[child])
    and not links_to(@members[child].parents, added.person)
  claim match result {
    some(flaw) => is_real(flaw, clues) and flaw.clues.has(added.clue)
    none => @members[child].parents.size < 2 and every parent in @members[child].parents {
      not (sex_in(@members, parent.person) is some(sex) and sex_in(@members, added.person) == sex)
    }
  }

  parents = @parents(child)
  for parent in parents {
    if @members[parent.person].sex is some((sex, one))
        and @members[added.person].sex is some((added_sex, other))
        and sex == added_sex {
      causes: List<Size> = [parent.clue, added.clue, one, other]
      return Flaw { fault: :same_sex_parents(sex), person: child, clues: causes }
    }
  }

  [first, second] = parents else return none
  Flaw { fault: :third_parent, person: child, clues: [first.clue, second.clue, added.clue] }
}

// Returns the clues of the shortest line from `start` up to `ancestor`, if there's one.
fn Family.line_up_to(self, ancestor: Person, start: Person, clues: [Clue]) -> List<Size>? {
  require ancestor < @members.size and start < @members.size
  proved require is_sound(self, clues) and has_no_loop(@members)
  claim match result {
    some(line) => is_line(clues, line, ancestor, start)
    none => can_rank_above(@members, start, ancestor)
  }

  if ancestor != start and not @members[ancestor].has_descendants {
    proof move_up(
      @members,
      range_list(0, @members.size).map(person => person != ancestor),
      start,
      ancestor,
    )
    return none
  }

  ancestry = Ancestry.of(@members, start, :elders)
  if ancestry.steps.has(ancestor) { return ancestry.clues_to(ancestor) }
  proof move_up(
    @members,
    range_list(0, @members.size).map(person => ancestry.steps.has(person)),
    start,
    ancestor,
  )
  none
}

// How an ancestor is reached: from `below`, which is none for the person at the start.
pub data Step { depth: Size, below: Link? }

// A person and all of their ancestors, the nearest first.
pub data Ancestry { steps: Map<Person, Step> }

// Which of a member's links to follow upward.
pub type Through = parents | elders

fn Member.above(self, through: Through) -> [Link] {
  match through {
    :parents => @parents
    :elders => @elders
  }
}

pub fn Ancestry.of(members: [Member], start: Person, through: Through) -> Ancestry {
  claim result.steps.has(start) and follows_links(result.steps, members, start, through)
  claim every person, _ in result.steps { has_elders_of(result.steps, members, person, through) }

  var steps = Map<Person, Step>(), reached: List<Person> = [start], done = 0
  steps[start] = Step { depth: 0, below: none }
  while done < reached.size {
    person = reached[done]
    for position, elder in members[person].above(through) {
      invariant done < reached.size
        and reached[done] == person
        and every each, _ in steps { reached.has(each) }
      invariant every at in 0..done { has_elders_of(steps, members, reached[at], through) }
      invariant every at in 0..position {
        steps.has(links_above(members[person], through)[at].person)
      }

      if steps.has(elder.person) { continue }
      below = Link { person, clue: elder.clue }
      steps[elder.person] = Step { depth: steps[person].depth + 1, below }
      reached.push(elder.person)
    }

    done += 1
  }

  Ancestry { steps }
}

pub fn Ancestry.clues_to(self, ancestor: Person) -> List<Size> {
  claim every clues: List<Clue> {
    every start: Person {
      if is_traced(self, clues, start) { is_line(clues, result, ancestor, start) }
    }
  }

  var line = List<Size>(), person = ancestor
  while @steps[person].below is some(link) {
    invariant every clues: List<Clue> {
      every start: Person {
        if is_traced(self, clues, start) { is_line(clues, line, ancestor, person) }
      }
    }

    line.push(link.clue)
    person = link.person
  }

  line
}
