// Draws family trees as rows of text, for the screen and for the export.
import ./facts
import ./family { Family, links_to }
import ./findings { Findings }
import ./kin_check
import ./kinship { Kinship }
import ./limits { Range, is_year, reads_as }
import ./people { Person }

pub type Row =
  | heading(Text)
  // `lead` has the lines that join a person to the tree, and `note` says what they are in it.
  | member(lead: Text, person: Person, note: Text)

// Draws someone between their ancestors and their descendants, and then lists other relatives.
pub fn relatives(findings: Findings, person: Person) -> List<Row> {
  tree = findings.family
  var rows = List<Row>()
  for at, parent in tree.parents(person) {
    above = tree.parents(parent.person)
    grandparent = Kinship.ancestor(2)
    if above.first() is some(first) {
      rows.push(related(tree, if at == 0 { "   ┌─ " } else { "│  ┌─ " }, first.person, grandparent))
    }

    rows.push(related(tree, if at == 0 { "┌─ " } else { "├─ " }, parent.person, :ancestor(1)))
    if above.get(1) is some(second) {
      rows.push(related(tree, "│  └─ ", second.person, grandparent))
    }
  }

  rows.push(:member("● ", person, ""))
  add_descendants(edit rows, tree, person)
  add_side_branches(edit rows, tree, person)
  add_phrases(edit rows, findings, person)
  rows
}

fn related(tree: Family, lead: Str, person: Person, kinship: Kinship) -> Row {
  :member(lead, person, kinship.describe(tree.sex(person)))
}

// Someone's children by one partner, or by a partner who isn't known.
data Household { partner: Person?, is_married: Bool, children: List<Person> }

fn households(tree: Family, person: Person) -> List<Household> {
  // Having a child together doesn't make two people married.
  claim every household in result {
    if household.is_married {
      household.partner is some(partner) and links_to(tree.members[person].spouses, partner)
    }
  }

  member = tree.members[person]
  var found =
    member.spouses.map(link => Household { partner: link.person, is_married: true, children: [] })
  for child in member.children {
    partner = tree.parents(child).first_where(link => link.person != person)?.person
    if found.find_where(it => it.partner == partner) is some(at) {
      found[at].children.push(child)
    } else {
      found.push(Household { partner, is_married: false, children: [child] })
    }
  }

  found.sorted_by(it => it.partner is none)
}

// Returns the line that leads to an item, and the one that passes it on the way to the next.
fn branch(is_last: Bool) -> (Str, Str) {
  if is_last { ("└", "   ") } else { ("├", "│  ") }
}

// Calls `draw_child` with each child, the lead for their row, and the lead for the rows below it.
fn add_households(
  edit rows: List<Row>,
  tree: Family,
  person: Person,
  indent: Str,
  draw_child: fn(edit List<Row>, Person, Str, Str),
) {
  all = households(tree, person)
  for at, household in all {
    var inner = Text(indent)
    if household.partner is some(partner) {
      (corner, passing) = branch(at == all.size - 1)
      rows.push(
        if household.is_married {
          related(tree, "{indent}{corner}═ ", partner, :spouse)
        } else {
          :member("{indent}{corner}┄ ", partner, "other parent")
        }
      )
      inner.add(passing)
    }

    for position, child in household.children {
      (corner, passing) = branch(position == household.children.size - 1)
      draw_child(edit rows, child, "{inner}{corner}─ ", "{inner}{passing}")
    }
  }
}

fn add_descendants(edit rows: List<Row>, tree: Family, person: Person) {
  add_households(edit rows, tree, person, "", (edit drawn, child, lead, indent) => {
    drawn.push(related(tree, lead, child, :descendant(1)))
    grandchildren = tree.members[child].children
    for at, grandchild in grandchildren {
      (corner, _) = branch(at == grandchildren.size - 1)
      drawn.push(related(tree, "{indent}{corner}─ ", grandchild, :descendant(2)))
    }
  })
}

fn siblings_of(tree: Family, person: Person) -> List<Person> {
  children_of(tree, tree.parents(person).map(link => link.person)).filter(it => it != person)
}

fn children_of(tree: Family, parents: [Person]) -> List<Person> {
  Set.of(parents.flat_map(parent => tree.members[parent].children)).keys()
}

fn add_side_branches(edit rows: List<Row>, tree: Family, person: Person) {
  siblings = siblings_of(tree, person)
  aunts = Set.of(tree.parents(person).flat_map(parent => siblings_of(tree, parent.person))).keys()
  groups: [(Str, List<Person>, Kinship); 4] = [
    ("Brothers and sisters", siblings, :sibling),
    ("Aunts and uncles", aunts, :aunt(1)),
    ("First cousins", children_of(tree, aunts).filter(it => it != person), :cousin(1, 0)),
    ("Nieces and nephews", children_of(tree, siblings), :niece(1)),
  ]

  for (title, members, kinship) in groups {
    if not members.is_empty() { rows.push(:heading(title)) }
    for member in members {
      is_half =
        kinship is :sibling and kin_check.check(tree, member, :half_sibling, person) is :confirmed
      rows.push(related(tree, "  ", member, if is_half { :half_sibling } else { kinship }))
    }
  }
}

// Lists those who are called relatives, where the tree doesn't bear it out.
fn add_phrases(edit rows: List<Row>, findings: Findings, person: Person) {
  var called = List<Row>()
  for at, verdict in findings.verdicts {
    :related(a, kinship, b) = findings.clues[at].fact else panic("only a phrase has a verdict")
    if verdict is :confirmed { continue }
    if b == person {
      called.push_unique(related(findings.family, "  ", a, kinship))
    }

    if a == person {
      called.push_unique(related(findings.family, "  ", b, kinship.reversed()))
    }
  }

  if not called.is_empty() {
    rows += [Row.heading("Called so, but not shown by the tree")] + called
  }
}

// Draws everyone, from the earliest ancestors down. Each person's descendants are drawn once.
pub fn whole_tree(tree: Family) -> List<Row> {
  var rows = List<Row>(), is_drawn = List.filled(tree.members.size, false)

  // Those who married into a line are drawn there, so they come last.
  for may_have_married_in in [false, true] {
    for person, member in tree.members {
      partners = households(tree, person).filter_map(it => it.partner)
      has_married_in = partners.any(partner => not tree.parents(partner).is_empty())
      if not member.parents.is_empty() or (has_married_in and not may_have_married_in) { continue }

      is_partner_only = partners.any(it => is_drawn[it])
        and partners.all(it => is_drawn[it])
        and member.children.all(it => is_drawn[it])
      if is_drawn[person] or is_partner_only { continue }

      if not rows.is_empty() { rows.push(:heading("")) }
      add_line(edit rows, edit is_drawn, tree, person, "", "")
    }
  }

  rows
}

fn add_line(
  edit rows: List<Row>,
  edit is_drawn: [Bool],
  tree: Family,
  person: Person,
  lead: Str,
  indent: Str,
) {
  was_drawn = replace(edit is_drawn[person], true)
  rows.push(:member(lead, person, if was_drawn { "see above" } else { "" }))
  if was_drawn { return }
  add_households(edit rows, tree, person, indent, (edit drawn, child, child_lead, child_indent) => {
    add_line(edit drawn, edit is_drawn, tree, child, child_lead, child_indent)
  })
}

spec fn is_note_of(note: [u8], years: Range) -> Bool {
  if note.is_empty() { return years.first is none and years.last is none }
  if note.strip_prefix("b. ≥") is some(first) {
    return is_year(first, years.first) and years.last is none
  }

  if note.strip_prefix("b. ≤") is some(last) {
    return years.first is none and is_year(last, years.last)
  }

  note.strip_prefix("b. ") is some(rest) and reads_as(rest, years)
}

// Returns a person's birth years in few characters, or nothing if they're unknown.
pub fn birth_note(findings: Findings, person: Person) -> Text {
  claim is_note_of(result, findings.years(:birth(person)))

  years = findings.years(:birth(person))
  match (years.first, years.last) {
    (none, none) => ""
    (some(first), none) => "b. ≥{first}"
    (none, some(last)) => "b. ≤{last}"
    else => "b. {years.describe()}"
  }
}

// Returns the possible years of a birth or a death, and the likely ones if they're fewer.
pub fn describe_years(findings: Findings, event: facts.Event) -> Text {
  // The possible years come first, and any others are marked as only likely.
  claim any end in 0..=result.size {
    reads_as(result.bytes[..end], findings.years(event))
      and (end == result.size or result.bytes[end..].starts_with(" (likely "))
  }

  (possible, likely) = (findings.years(event), findings.likely_years(event))
  if likely == possible {
    possible.describe()
  } else {
    "{possible.describe()} (likely {likely.describe()})"
  }
}

// Returns what tells a person from their namesakes.
pub fn summary(findings: Findings, person: Person) -> Text {
  member = findings.family.members[person]
  cast = findings.story.cast
  var parts: List<Text> = [birth_note(findings, person)]
  if member.parents.first() is some(parent) {
    parts.push(
      "{Kinship.descendant(1).describe(findings.family.sex(person))} of {cast.name(parent.person)}"
    )
  }

  if member.spouses.first() is some(spouse) { parts.push("m. {cast.name(spouse.person)}") }
  if member.children.first() is some(child) {
    parts.push("{Kinship.ancestor(1).describe(findings.family.sex(person))} of {cast.name(child)}")
  }

  parts.filter(part => not part.is_empty()).join(", ")
}
