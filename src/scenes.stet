// Gathers what a clause says about one moment, and turns that into facts.
part of grammar

// What's been said about one moment, or about the same moment in each of several lives.
type Scene {
  // The births, deaths or wedding that mark it. With none, it gets new occasions.
  events: List<Event> = [],
  dates: List<Date> = [],
  ties: List<Tie> = [],
  // Where it's first spoken of, and whether it's something that happened, and not just a state.
  at: Size = 0,
  is_deed: Bool = false,
  is_aside: Bool = false,
  ages: List<(Person, Age)> = [],
  present: List<Person> = [],
  // Whether its predicate says nothing but an age.
  is_only_age: Bool = false,
  // Whether it's told with "had", and whether it's a "when" that comes before its main clause.
  is_perfect: Bool = false,
  is_leading_when: Bool = false,
  // Whether its event came before the time that's spoken of, as in "had been married for years".
  is_long_since: Bool = false,
  // People who are named together. Each has a year of their own, unless it's known to be one
  // moment, as in "A and B were 20 when C emigrated".
  several: List<Person> = [],
  is_one_moment: Bool = false,
  // Those whose burial it is, and those who might not have lived to see it.
  buried: List<Person> = [],
  may_be_dead: List<Person> = [],
  // Whether its verb could be said of the dead, as "was honoured" could.
  may_be_posthumous: Bool = false,
}

fn Scene.is_dated(self) -> Bool { @dates.size + @ties.size > 0 }

fn Scene.says_something(self) -> Bool {
  @ages.size > 1 or (@is_dated() and @ages.size + @present.size > 0)
}

fn Reader.add_scene(edit self, take scene: Scene, is_same_time: Bool) {
  // In "When A was 20, B had died", B may have died long before.
  is_past = (@sentence.scene.is_leading_when and scene.is_perfect)
    or @sentence.scene.is_long_since
    or scene.is_long_since
  if is_same_time and (scene.is_only_age or @sentence.scene.is_only_age) and not is_past {
    compares_ages = [@sentence.scene, scene].all(it => it.is_only_age and it.dates.is_empty())
    @sentence.scene = Scene {
      events: @sentence.scene.events + scene.events,
      dates: @sentence.scene.dates + scene.dates,
      ties: @sentence.scene.ties + scene.ties,
      at: @sentence.scene.at,
      is_deed: true,
      ages: @sentence.scene.ages + scene.ages,
      present: @sentence.scene.present + scene.present,
      several: @sentence.scene.several + scene.several,
      buried: @sentence.scene.buried + scene.buried,
      may_be_dead: @sentence.scene.may_be_dead + scene.may_be_dead,
      is_one_moment: @sentence.scene.is_one_moment or scene.is_one_moment or compares_ages,
    }
  } else {
    @close_scene()

    // In "A emigrated when B died two years later", that doesn't count from the emigration.
    is_trailing = @clause.kind is :trailing_when | :trailing_after(_)
    if is_trailing and not scene.ties.is_empty() and not @draft.told.is_empty() {
      @tell_unread(scene.at - 1)
    }

    @sentence.scene = scene
  }
}

// Turns the scene into facts.
fn Reader.close_scene(edit self) {
  var scene = replace(edit @sentence.scene, Scene {})
  @settle_ages_of_the_dead(edit scene)
  if not scene.events.is_empty() or not scene.says_something() {
    @tell(scene)
    return @state_scene(scene, is_own_occasion: false)
  }

  is_census = scene.dates.any(date => date.is_census)
  var events = List<Event>()
  for (occasion, moment) in scene.moments() {
    event = @new_occasion(if is_census { :census } else { occasion })
    @state_scene(Scene { ..moment, events: [event] }, is_own_occasion: true)
    events.push(event)
  }

  @tell_events(scene, events)
}

// Gives each person a moment of their own if several are named together, so that no year is shared.
fn Scene.moments(self) -> List<(Occasion, Scene)> {
  everyone = Set.of(@ages.map(((person, _)) => person) + @present).keys()
  if @several.is_empty() or @is_one_moment { return [(:other(everyone[0]), self)] }

  named = everyone.filter(person => @several.has(person))
  others = everyone.filter(person => not @several.has(person))

  // With no date, "when C was 40" stands for one, and so holds for each of them.
  if @dates.is_empty() and others is [onlooker] and not named.is_empty() {
    return named.map(person => (Occasion.own(person), @only_about([person, onlooker])))
  }

  everyone.map(person => (Occasion.own(person), @only_about([person])))
}

fn Scene.only_about(self, chosen: [Person]) -> Scene {
  Scene {
    dates: @dates,
    ages: @ages.filter(((person, _)) => chosen.has(person)),
    present: @present.filter(person => chosen.has(person)),
  }
}

fn Reader.state_scene(edit self, scene: Scene, is_own_occasion: Bool) {
  for date in scene.dates {
    if scene.events.is_empty() or (date.is_census and not is_own_occasion) {
      @drop_date(date, scene.at)
    } else {
      for event in scene.events { @state(:dated(event, date.years)) }
    }
  }

  for (person, age) in scene.ages {
    if not is_own_occasion and scene.dates.any(date => date.is_census) {
      // In "In the 1851 census A, aged 30, was married to B", that's no age at the wedding.
      @drop_age(age)
    } else if scene.events is [event] {
      @state(:aged(person, event, age))
    } else if scene.events.has(:death(person)) {
      @state(:aged(person, :death(person), age))
    } else {
      // People who were "born in the 1820s" weren't all born while someone was one age.
      @drop_age(age)
    }
  }

  for person in scene.present {
    is_implied = scene.ages.any(((aged, _)) => aged == person)
    if scene.events is [event] and not is_implied { @state(:alive(person, event)) }
  }
}
