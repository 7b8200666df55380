// Draws small and tangled indexes for the ownership searches.
import random
import ./samples { date }
import ./titleroot { Deed, Share }

const names: List<Text> = ["Ann", "ANN", "Bob", "Cy", "Dee", "Eve", "Flo", ""]

// The last is after the search date.
const days: List<Text> = [
  "1950-03-04", "1970-01-01", "1987-01-07", "1987-01-08", "1995-05-05", "2027-01-07", "2027-01-08",
]

// Two or three of the last ones together need a denominator above the limit.
const denominators: List<Int> = [1, 1, 1, 2, 2, 3, 4, 6, 999_999_937, 1_000_000_000]

fn pick<T: Copy>(edit rng: random.Rng, choices: [T]) -> T { choices[rng.below(choices.size)] }

fn others(edit rng: random.Rng) -> List<Text> {
  List.filled_by(pick(edit rng, [0, 0, 1, 2]), _ => pick(edit rng, names))
}

fn random_deed(edit rng: random.Rng, day_choices: [Text]) -> Deed {
  denominator = pick(edit rng, denominators)
  Deed {
    id: "{9 + rng.below(2)}",
    grantor: pick(edit rng, names),
    grantee: pick(edit rng, names),
    recorded: date(pick(edit rng, day_choices)),
    co_grantors: others(edit rng),
    co_grantees: others(edit rng),
    share: Share.of(1 + rng.below(denominator), denominator),
  }
}

// The owner's deed, and then `size` others.
pub fn random_index(edit rng: random.Rng, size: Size) -> List<Deed> {
  var index: List<Deed> = [random_deed(edit rng, days[..days.size - 1])]
  for _ in 0..size { index.push(random_deed(edit rng, days)) }
  index
}

// The same people in another order and spelling, with one of them twice. It has as many blanks.
fn respelled(edit rng: random.Rng, listed: [Text]) -> List<Text> {
  var again = listed + listed.filter(name => name != "").first_items(rng.below(2))
  rng.shuffle(edit again)
  again.map(name => if rng.below(2) == 0 { name.upper_ascii() } else { name.lower_ascii() })
}

pub fn listed_again(edit rng: random.Rng, deed: Deed) -> Deed {
  from = respelled(edit rng, deed.grantors() + List.filled(rng.below(2), ""))
  to = respelled(edit rng, deed.grantees())
  Deed {
    ..deed,
    grantor: from[0],
    grantee: to[0],
    co_grantors: copy from[1..],
    co_grantees: copy to[1..],
  }
}

// A deed on the same terms or nearly, and often with the same id or day.
pub fn lookalike(edit rng: random.Rng, of: Deed) -> Deed {
  other = random_deed(edit rng, days)
  var deed = Deed { ..listed_again(edit rng, of), id: other.id }
  if rng.below(2) == 0 { deed.recorded = other.recorded }
  match rng.below(8) {
    0 => deed.share = other.share
    1 => deed.co_grantors.push(other.grantor)
    2 => deed.co_grantees.push(other.grantee)
    3 => deed.co_grantees.push("")
    else => {}
  }

  deed
}
