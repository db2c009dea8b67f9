// What the claims about a family tree mean. None of this is built into the program.
part of family

// Whether the clue at this position makes one person an ancestor of the other.
pub spec fn says_descent(clues: [Clue], at: Int, elder: Person, younger: Person) -> Bool {
  clues.get(at) is some(clue) and match clue.fact {
    :related(a, :ancestor(_), b) | :related(b, :descendant(_), a) | :mother(a, b) =>
      a == elder and b == younger
    else => false
  }
}

pub spec fn says_parent(clues: [Clue], at: Int, parent: Person, child: Person) -> Bool {
  clues.get(at) is some(clue) and match clue.fact {
    :related(a, :ancestor(1), b) | :related(b, :descendant(1), a) | :mother(a, b) =>
      a == parent and b == child
    else => false
  }
}

pub spec fn says_sex(clues: [Clue], at: Int, person: Person, sex: Sex) -> Bool {
  clues.get(at) is some(clue) and clue.fact == :sex(person, sex)
}

pub spec fn says_married(clues: [Clue], at: Int, one: Person, other: Person) -> Bool {
  clues.get(at) is some(clue)
    and clue.fact is :married(a, b, _)
    and ((a, b) == (one, other) or (b, a) == (one, other))
}

// Whether the clues at these positions lead down from one person to the other, each going on from
// where the one before it ends.
pub spec fn is_line(clues: [Clue], line: [Size], top: Person, bottom: Person) -> Bool {
  at = line.last() else return top == bottom
  any elder: Person {
    says_descent(clues, at, elder, bottom) and is_line(clues, line[..line.size - 1], top, elder)
  }
}

pub spec fn makes_own_ancestor(clues: [Clue], line: [Size], person: Person) -> Bool {
  line.size > 0 and is_line(clues, line, person, person)
}

// Whether a flaw's clues do say what it blames them for.
pub spec fn is_real(flaw: Flaw, clues: [Clue]) -> Bool {
  person = flaw.person
  match flaw.fault {
    :own_ancestor => makes_own_ancestor(clues, flaw.clues, person)
    :same_sex_parents(sex) => flaw.clues.size == 4 and any a: Person {
      any b: Person {
        a != b
          and says_sex(clues, flaw.clues[2], a, sex)
          and says_sex(clues, flaw.clues[3], b, sex)
          and says_parent(clues, flaw.clues[0], a, person)
          and says_parent(clues, flaw.clues[1], b, person)
      }
    }
    :third_parent => flaw.clues.size == 3 and any a: Person {
      any b: Person {
        any c: Person {
          a != b
            and a != c
            and b != c
            and says_parent(clues, flaw.clues[0], a, person)
            and says_parent(clues, flaw.clues[1], b, person)
            and says_parent(clues, flaw.clues[2], c, person)
        }
      }
    }
    :both_sexes => flaw.clues.size == 2
      and ((says_sex(clues, flaw.clues[0], person, :female)
          and says_sex(clues, flaw.clues[1], person, :male))
        or (says_sex(clues, flaw.clues[0], person, :male)
          and says_sex(clues, flaw.clues[1], person, :female)))
    :own_relative => flaw.clues.size == 1
      and clues.get(flaw.clues[0]) is some(clue)
      and match clue.fact {
        :married(a, b, _) | :related(a, _, b) => a == person and b == person
        else => false
      }
  }
}

pub spec fn is_blamed(flaws: [Flaw], at: Int) -> Bool {
  any flaw in flaws { flaw.clues.has(at) }
}

// Whether everything that the tree says of this person comes from a clue.
pub spec fn is_stated(member: Member, person: Person, clues: [Clue]) -> Bool {
  (if member.sex is some((sex, at)) { says_sex(clues, at, person, sex) })
    and (every link in member.parents { says_parent(clues, link.clue, link.person, person) })
    and (every child in member.children {
      any at in 0..clues.size { says_parent(clues, at, person, child) }
    })
    and (every link in member.elders { says_descent(clues, link.clue, link.person, person) })
    and (every link in member.spouses { says_married(clues, link.clue, link.person, person) })
}

// Whether someone has at most two parents, who aren't of one sex.
pub spec fn has_fit_parents(members: [Member], member: Member) -> Bool {
  member.parents.size <= 2
    and (if member.parents.size == 2 {
      (a, b) = (member.parents[0].person, member.parents[1].person)
      a != b and not (sex_in(members, a) is some(sex) and sex_in(members, b) == sex)
    })
}

pub spec fn sex_in(members: [Member], person: Person) -> Sex? {
  if members.get(person) is some(member) and member.sex is some((sex, _)) { sex } else { none }
}

// Whether the tree has what a clue says of someone's sex, parent, ancestor or spouse.
pub spec fn is_in_tree(members: [Member], fact: Fact) -> Bool {
  match fact {
    :sex(person, sex) => sex_in(members, person) == sex
    :related(elder, :ancestor(generations), younger)
      | :related(younger, :descendant(generations), elder) =>
        has_elder(members, elder, younger, generations)
    :mother(elder, younger) => has_elder(members, elder, younger, 1)
    :married(a, b, _) => a < members.size and links_to(members[a].spouses, b)
    else => true
  }
}

pub spec fn has_elder(members: [Member], elder: Person, younger: Person, generations: Int) -> Bool {
  younger < members.size
    and links_to(members[younger].elders, elder)
    and (if generations == 1 { links_to(members[younger].parents, elder) })
}

pub spec fn links_to(links: [Link], person: Person) -> Bool {
  any link in links { link.person == person }
}

spec fn is_sound(family: Family, clues: [Clue]) -> Bool {
  (every flaw in family.flaws { is_real(flaw, clues) })
    and every person, member in family.members { is_stated(member, person, clues) }
}

// A number for each person, which is lower for an ancestor. If there are such, there's no loop.
spec data Ranks { by_person: List<Int> }

spec fn rank(ranks: Ranks, person: Int) -> Int { ranks.by_person.get(person) else 0 }

spec fn is_ranked(members: [Member], ranks: Ranks) -> Bool {
  every person, member in members {
    every link in member.elders {
      link.person < members.size
        and members[link.person].has_descendants
        and rank(ranks, link.person) < rank(ranks, person)
    }
  }
}

spec fn has_no_loop(members: [Member]) -> Bool {
  any ranks: Ranks { is_ranked(members, ranks) }
}

spec fn can_rank_above(members: [Member], elder: Person, younger: Person) -> Bool {
  any ranks: Ranks {
    is_ranked(members, ranks) and rank(ranks, elder) < rank(ranks, younger)
  }
}

// `is_above` marks someone and all of their ancestors, who can be moved up together past anyone
// else.
proof fn move_up(members: [Member], is_above: [Bool], elder: Person, younger: Person) {
  require has_no_loop(members) and is_above.size == members.size
  require is_above.get(elder) == true and is_above.get(younger) == false
  require every person, member in members {
    if is_above[person] {
      every link in member.elders { is_above.get(link.person) != false }
    }
  }

  claim can_rank_above(members, elder, younger)

  prove every ranks: Ranks {
    if is_ranked(members, ranks) { can_rank_above(members, elder, younger) }
  } by {
    lift = max(rank(ranks, elder) - rank(ranks, younger) + 1, 0)
    moved = Ranks {
      by_person: range_list(0, members.size)
        .map(person => rank(ranks, person) - (if is_above.get(person) == true { lift } else { 0 })),
    }

    prove is_ranked(members, moved) and rank(moved, elder) < rank(moved, younger)
  }
}

// Ranks rise along a line whose clues are all in the tree.
proof fn ranks_rise(
  members: [Member],
  ranks: Ranks,
  clues: [Clue],
  line: [Size],
  top: Person,
  bottom: Person,
) {
  require is_ranked(members, ranks) and is_line(clues, line, top, bottom)
  require every at in line {
    if at < clues.size { is_in_tree(members, clues[at].fact) }
  }

  claim rank(ranks, top) + line.size <= rank(ranks, bottom)
  decreases line.size

  if line.last() is some(at) {
    prove every elder: Person {
      if says_descent(clues, at, elder, bottom)
          and is_line(clues, line[..line.size - 1], top, elder) {
        rank(ranks, top) + line.size <= rank(ranks, bottom)
      }
    } by {
      ranks_rise(members, ranks, clues, line[..line.size - 1], top, elder)
    }
  }
}

// Whether each step of an ancestry is one that a clue gives.
spec fn is_traced(ancestry: Ancestry, clues: [Clue], start: Person) -> Bool {
  every person, step in ancestry.steps {
    match step.below {
      some(link) => says_descent(clues, link.clue, person, link.person)
      none => person == start
    }
  }
}

spec fn is_well_formed(members: [Member]) -> Bool {
  has_no_loop(members) and every member in members { has_fit_parents(members, member) }
}

// Nothing has been taken out of the tree, or out of its flaws.
spec fn has_grown(before: Family, after: Family) -> Bool {
  after.members.size == before.members.size
    and (every fact: Fact {
      if is_in_tree(before.members, fact) { is_in_tree(after.members, fact) }
    })
    and every at: Size {
      if is_blamed(before.flaws, at) { is_blamed(after.flaws, at) }
    }
}

spec fn links_above(member: Member, through: Through) -> [Link] {
  if through is :parents { member.parents } else { member.elders }
}

// Whether each step of an ancestry is along a link in the tree.
spec fn follows_links(
  steps: Map<Person, Step>,
  members: [Member],
  start: Person,
  through: Through,
) -> Bool {
  every person, step in steps {
    match step.below {
      some(link) => link.person < members.size
        and links_above(members[link.person], through).has(Link { person, clue: link.clue })
      none => person == start
    }
  }
}

spec fn has_elders_of(
  steps: Map<Person, Step>,
  members: [Member],
  person: Person,
  through: Through,
) -> Bool {
  person < members.size
    and every elder in links_above(members[person], through) { steps.has(elder.person) }
}
