// Turns some of a story's clues into limits on the years, and remembers where each came from.
import ./conflicts { meets_chain }
import ./facts { Clue, Fact, agree, allows, is_called_female, is_living }
import ./limits { Limit, Years, meets, meets_all, year_at }
import ./people { Person }

pub data Evidence {
  // The first clue that calls each of them female.
  women: Map<Person, Size>,
  limits: List<Limit> = [],
  // The clue that each limit comes from.
  sources: List<Size> = [],
}

pub fn Evidence.of(clues: [Clue], chosen: [Size]) -> Evidence {
  claim every years: Years {
    agree(clues, chosen, years) == meets_all(years, result.limits)
  }

  claim follows_from(result, clues, chosen) and covers(result, clues, chosen)
  claim every person: Person {
    result.women.has(person) == is_called_female(clues, chosen, person)
  }

  var women = Map<Person, Size>()
  for done, at in chosen {
    invariant every _, clue in women { chosen.has(clue) }
    invariant every i in 0..done {
      chosen[i] < clues.size
        and (if clues[chosen[i]].fact is :sex(person, :female) { women.has(person) })
    }

    if clues[at].fact is :sex(person, :female) and not women.has(person) { women[person] = at }
  }

  Evidence.knowing(clues, chosen, women)
}

// Takes just these women for mothers.
pub fn Evidence.knowing(clues: [Clue], chosen: [Size], take women: Map<Person, Size>) -> Evidence {
  proved require are_women(women, clues)
  claim identical(result.women, old women)
  claim follows_from(result, clues, chosen) and covers(result, clues, chosen)

  var evidence = Evidence { women }
  for at in chosen {
    own = evidence.with_mother(clues[at].fact).limits()
    evidence.limits.extend(own)
    evidence.sources.grow_by(own.size, at)
  }

  evidence
}

// A mother is alive when her child is born, which a father needn't be.
pub fn Evidence.with_mother(self, fact: Fact) -> Fact {
  claim every years: Years { allows(result, years) == holds(fact, @women, years) }

  descent = fact.descent() else return fact
  is_mother = descent.generations == 1 and @women.has(descent.elder)
  if is_mother { :mother(descent.elder, descent.younger) } else { fact }
}

// If a fact is taken to be about a mother, returns the clue that calls her female.
pub fn Evidence.female_clue(self, fact: Fact) -> Size? {
  :mother(mother, _) = @with_mother(fact) else return none
  @women.get(mother)
}

// Returns the clues that the limits at these positions rest on.
pub fn Evidence.causes(self, clues: [Clue], chain: [Size]) -> List<Size> {
  proved require any chosen: List<Size> { follows_from(self, clues, chosen) }
  claim every at in chain { at < @sources.size and result.has(@sources[at]) }
  claim every years: Years {
    if agree(clues, result, years) { meets_chain(years, @limits, chain) }
  }

  var causes = List<Size>()
  for done, at in chain {
    invariant every i in 0..done {
      chain[i] < @sources.size
        and causes.has(@sources[chain[i]])
        and (if @female_clue(clues[@sources[chain[i]]].fact) is some(female) { causes.has(female) })
    }

    causes.push(@sources[at])
    if @female_clue(clues[@sources[at]].fact) is some(female) { causes.push(female) }
  }

  causes
}

pub spec fn are_women(women: Map<Person, Size>, clues: [Clue]) -> Bool {
  every person, at in women { at < clues.size and clues[at].fact == :sex(person, :female) }
}

pub spec fn holds(fact: Fact, women: Map<Person, Size>, years: Years) -> Bool {
  allows(fact, years) and match fact {
    :related(parent, :ancestor(1), child) | :related(child, :descendant(1), parent) => if women.has(
      parent
    ) {
      is_living(years, parent, :birth(child))
    }
    else => true
  }
}

// Each limit follows from its source, which is one of the chosen clues.
pub spec fn follows_from(evidence: Evidence, clues: [Clue], chosen: [Size]) -> Bool {
  are_women(evidence.women, clues)
    and evidence.limits.size == evidence.sources.size
    and every at in 0..evidence.limits.size {
      source = evidence.sources[at]
      source < clues.size and chosen.has(source) and every years: Years {
        if year_at(years, 0) == 0 and holds(clues[source].fact, evidence.women, years) {
          meets(years, evidence.limits[at])
        }
      }
    }
}

// The limits that come from each chosen clue say all that it does.
pub spec fn covers(evidence: Evidence, clues: [Clue], chosen: [Size]) -> Bool {
  every source in chosen {
    source < clues.size and every years: Years {
      if year_at(years, 0) == 0 and meets_limits_from(years, evidence, source) {
        holds(clues[source].fact, evidence.women, years)
      }
    }
  }
}

pub spec fn meets_limits_from(years: Years, evidence: Evidence, source: Size) -> Bool {
  every at, limit in evidence.limits {
    if evidence.sources.get(at) == source { meets(years, limit) }
  }
}
