// The statute's forty years, which end on the search date.
import time { Date }

// Whether something that was recorded on this date is at least forty years old.
pub fn is_forty_years_old(recorded: Date, search_date: Date) -> Bool {
  claim result == (forty_years_after(recorded) <= as_number(search_date))

  fortieth_anniversary(recorded) is some(anniversary) and anniversary <= search_date
}

// Whether a date is in the forty years. Both their first day and the search date are.
pub fn is_within_forty_years(recorded: Date, search_date: Date) -> Bool {
  claim result == (as_number(recorded) <= as_number(search_date) <= forty_years_after(recorded))

  if recorded > search_date { return false }
  anniversary = fortieth_anniversary(recorded) else return true
  search_date <= anniversary
}

// Returns none if it's after the year 9999, and so after any search date. `plus_months` won't do,
// since it moves a missing February 29 back a day, to before the forty years are up.
fn fortieth_anniversary(date: Date) -> Date? {
  year = date.year + 40
  Date.of(year, date.month, date.day) else Date.of(year, 3, 1)
}

// The claims write a date as the number YYYYMMDD, so that they share no arithmetic with the code.
spec fn as_number(date: Date) -> Int { date.year * 10_000 + date.month * 100 + date.day }

spec fn forty_years_after(date: Date) -> Int {
  year = date.year + 40
  loses_its_leap_day = date.month == 2 and date.day == 29 and year % 100 == 0 and year % 400 != 0
  if loses_its_leap_day { year * 10_000 + 301 } else { as_number(date) + 400_000 }
}
