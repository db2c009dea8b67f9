// What's usual in a life. A story may break these without being wrong, so they never touch the
// possible years. They give the likely ones, and doubts that often point to confused namesakes.
import ./conflicts
import ./evidence { Evidence }
import ./facts { Clue, Fact, gap }
import ./limits { Limit, Range }
import ./people { Person }

pub table Assumption | age: Int | is_minimum: Bool | otherwise: Str {
  young_parent       | 13       | true             | "a parent before"
  old_mother         | 55       | false            | "a mother after"
  old_parent         | 80       | false            | "a parent after"
  young_spouse       | 14       | true             | "married before"
  long_life          | 110      | false            | "alive after"
}

// An assumption about one person, which is made because of the clue at this position.
pub data Assumed { assumption: Assumption, person: Person, clue: Size, limit: Limit }

// The clues can be true only if one of the assumptions is false.
pub data Surprise { broken: List<Assumed>, clues: List<Size> }

pub data Outlook { likely: List<Range>, surprises: List<Surprise> }

// The chosen clues must agree with one another.
pub fn Outlook.of(slot_count: Size, clues: [Clue], chosen: [Size]) -> Outlook {
  certain = Evidence.of(clues, chosen)
  assumed = chosen.flat_map(at => assumptions(certain.with_mother(clues[at].fact), at))

  var surprises = List<Surprise>(), is_kept = List.filled(assumed.size, true)
  for conflict in conflicts.find(slot_count, certain.limits + assumed.map(it => it.limit)) {
    var surprise = Surprise { broken: [], clues: [] }
    for at in conflict.chain {
      if Size.of(at - certain.limits.size) is some(which) {
        is_kept[which] = false
        broken = assumed[which]
        surprise.broken.push(broken)
        surprise.clues.push(broken.clue)
        if broken.assumption is :old_mother
            and certain.female_clue(clues[broken.clue].fact) is some(female) {
          surprise.clues.push(female)
        }
      } else {
        surprise.clues.push(certain.sources[at])
      }
    }

    surprises.push(surprise)
  }

  var kept = copy certain.limits
  for at, it in assumed {
    if is_kept[at] { kept.push(it.limit) }
  }

  Outlook { likely: limits.narrow(slot_count, kept), surprises }
}

fn assumptions(fact: Fact, at: Size) -> List<Assumed> {
  match fact {
    :lived(person) => [assume(:long_life, person, :death(person), at)]
    :married(a, b, wedding) => [a, b].map(person => assume(:young_spouse, person, wedding, at))
    _ if fact.descent() is some(facts.Descent { elder, younger, generations }) => {
      oldest: Assumption = if fact is :mother(..) { :old_mother } else { :old_parent }
      [Assumption.young_parent, oldest].map(
        it => assume(it, elder, :birth(younger), at, generations)
      )
    }
    else => []
  }
}

// Assumes something of a person's age at an event. For a grandparent, it applies several `times`.
fn assume(
  assumption: Assumption,
  person: Person,
  event: facts.Event,
  clue: Size,
  times: Int = 1,
) -> Assumed {
  limit = if assumption.is_minimum {
    gap(:birth(person), event, assumption.age * times)
  } else {
    gap(event, :birth(person), -(assumption.age + 1) * times)
  }

  Assumed { assumption, person, clue, limit }
}
