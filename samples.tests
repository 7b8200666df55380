// Short ways for the tests to write records.
import time { Date }
import ./titleroot { Deed, Entries, Notice, Report, Share }

pub fn date(text: Str) -> Date { Date.parse(text) else panic("{text} isn't a date") }

// A deed's id is its parties and its date. Several names are written as "Bob&Sue", a share as
// "1/2", and a year alone stands for June 1.
pub fn deed(grantors: Str, grantees: Str, when: Str, share: Str = "1") -> Deed {
  from = names_in(grantors)
  to = names_in(grantees)
  Deed {
    id: "{grantors}>{grantees} {when}",
    grantor: from[0],
    grantee: to[0],
    recorded: day_or_year(when),
    co_grantors: copy from[1..],
    co_grantees: copy to[1..],
    share: Share.read(share) else panic("{share} isn't a share"),
  }
}

fn names_in(text: Str) -> List<Text> { text.split('&').map(name => "{name}") }

pub fn notice(interest: Str, when: Str) -> Notice {
  Notice { id: "{interest} {when}", interest, recorded: day_or_year(when) }
}

fn day_or_year(when: Str) -> Date {
  if when.size == 4 { date("{when}-06-01") } else { date(when) }
}

pub fn today() -> Date { date("2027-01-07") }

// It ignores any spaces around the name too.
pub fn ignore_case(name: Str) -> Text { name.trim().lower_ascii() }

// Searches today, from the last of the deeds, in an index that holds them all.
pub fn search_in(deeds: [Deed], notices: [Notice] = []) -> Report {
  titleroot.search(
    deeds[deeds.size - 1],
    today(),
    from => look_up(from, deeds, notices),
    ignore_case,
  )
}

fn look_up(from: Deed, deeds: [Deed], notices: [Notice]) -> Entries {
  grantors = from.grantors().map(name => ignore_case(name))
  Entries {
    deeds: deeds.filter(each => each.grantees().any(name => grantors.has(ignore_case(name)))),
    notices,
  }
}
