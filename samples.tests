// Short ways for the tests to write records.
import time { Date }
import ./titleroot { Deed, Entries, Notice, Report }

pub fn date(text: Str) -> Date { Date.parse(text) else panic("{text} isn't a date") }

// A deed's id is its parties and its date. A year alone stands for June 1.
pub fn deed(grantor: Str, grantee: Str, when: Str) -> Deed {
  Deed { id: "{grantor}>{grantee} {when}", grantor, grantee, recorded: day_or_year(when) }
}

pub fn notice(interest: Str, when: Str) -> Notice {
  Notice { id: "{interest} {when}", interest, recorded: day_or_year(when) }
}

fn day_or_year(when: Str) -> Date {
  if when.size == 4 { date("{when}-06-01") } else { date(when) }
}

pub fn today() -> Date { date("2027-01-07") }

pub fn ignore_case(name: Str) -> Text { name.lower_ascii() }

// Searches today, from the last of the deeds, in an index that holds them all.
pub fn search_in(deeds: [Deed], notices: [Notice] = []) -> Report {
  titleroot.search(
    deeds[deeds.size - 1],
    today(),
    from => look_up(from, deeds, notices),
    ignore_case,
  )
}

fn look_up(from: Deed, deeds: [Deed], notices: [Notice]) -> Entries {
  grantor = ignore_case(from.grantor)
  Entries { deeds: deeds.filter(each => ignore_case(each.grantee) == grantor), notices }
}
