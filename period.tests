import ./samples { date }

test "a deed is old enough from its fortieth anniversary on" {
  expect is_forty_years_old(date("1987-01-06"), date("2027-01-07"))
  expect is_forty_years_old(date("1987-01-07"), date("2027-01-07"))
  expect not is_forty_years_old(date("1987-01-08"), date("2027-01-07"))
}

test "the forty years include their first day and the search date" {
  expect not is_within_forty_years(date("1987-01-06"), date("2027-01-07"))
  expect is_within_forty_years(date("1987-01-07"), date("2027-01-07"))
  expect is_within_forty_years(date("2027-01-07"), date("2027-01-07"))
  expect not is_within_forty_years(date("2027-01-08"), date("2027-01-07"))
}

test "February 29 turns forty on March 1 in a year with no leap day" {
  expect is_forty_years_old(date("1984-02-29"), date("2024-02-29"))
  expect not is_forty_years_old(date("2060-02-29"), date("2100-02-28"))
  expect is_forty_years_old(date("2060-02-29"), date("2100-03-01"))
  expect is_within_forty_years(date("2060-02-29"), date("2100-03-01"))
  expect not is_within_forty_years(date("2060-02-29"), date("2100-03-02"))
}

test "a search on February 29 doesn't stretch the forty years" {
  expect not is_within_forty_years(date("2100-02-28"), date("2140-02-29"))
  expect is_within_forty_years(date("2100-03-01"), date("2140-02-29"))
}

test "the ends of the calendar are like any other dates" {
  expect not is_forty_years_old(date("0000-01-01"), date("0039-12-31"))
  expect is_within_forty_years(date("0000-01-01"), date("0039-12-31"))
  expect not is_forty_years_old(date("9960-01-01"), date("9999-12-31"))
  expect is_within_forty_years(date("9960-01-01"), date("9999-12-31"))
}

test "for every search from 1941 to 2099, forty years are 14,610 days" {
  for search_date in date("1941-01-01").through(date("2099-12-31")) {
    for age in [14_609, 14_610, 14_611] {
      recorded = search_date.plus_days(-age) else panic("that's on the calendar")
      expect is_forty_years_old(recorded, search_date) == (age >= 14_610)
      expect is_within_forty_years(recorded, search_date) == (age <= 14_610)
    }
  }
}
