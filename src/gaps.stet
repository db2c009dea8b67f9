// How far one event is from another. That's a range of calendar years, negative for "before".
import ./limits { Range, includes }

pub type Direction = before | after

// A gap of unknown size gives only the order, and allows the same year.
pub const any_size = Range { first: 0 }

// Returns how far apart two events are, if one is a gap of this size before or after the other.
pub fn Direction.apart(self, size: Range) -> Range {
  claim every years: Int {
    includes(result, years) == includes(size, if self is :after { years } else { -years })
  }

  match self {
    :after => size
    :before => Range { first: size.last.map(last => -last), last: size.first.map(first => -first) }
  }
}

// Returns words that go between two events, such as "1–3 years after".
pub fn describe(apart: Range) -> Text {
  match (apart.first, apart.last) {
    (some(0), some(0)) => "in the same year as"
    (some(0), none) => "in the same year as, or after,"
    (none, some(0)) => "in the same year as, or before,"
    (some(first), _) if first >= 0 => "{describe_size(first, apart.last)} after"
    (_, some(last)) if last <= 0 => "{describe_size(-last, apart.first.map(it => -it))} before"
    (some(first), some(last)) => "from {-first} years before to {last} years after"
    (none, some(last)) => "no later than {describe_size(last, last)} after"
    else => panic("no gap is open at its later end and reaches back")
  }
}

fn describe_size(least: Int, most: Int?) -> Text {
  known = most else return "{least} or more years"
  if least == known { least.with_noun("year", "years") } else { "{least}–{known} years" }
}
