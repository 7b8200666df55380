// Searches one parcel in a small county index, and prints what an examiner would want to know.
import time { Date }
import titleroot { Deed, Entries, Notice, Report }

// The county's records for one parcel. A lookup may read files, but the compiler refuses one that
// queries Postgres or a web API. So a real program would load these from there before it searches.
data County { deeds: List<Deed>, notices: List<Notice> }

// Returns the deeds to any of this one's grantors. `grantor` and `grantee` are only the first name
// on each side, so comparing just those would lose the deeds of co-owners.
fn County.look_up(self, deed: Deed) -> Entries {
  grantors = deed.grantors().map(name => normalize(name))
  Entries {
    deeds: @deeds.filter(each => each.grantees().any(name => grantors.has(normalize(name)))),
    notices: @notices,
  }
}

// Ignores case, periods and spacing.
fn normalize(name: Str) -> Text {
  name.lower_ascii().replace(".", " ").words().list().join(" ")
}

fn date(text: Str) -> Date { Date.parse(text) else panic("the demo's dates are valid") }

fn deed(id: Str, grantor: Str, grantee: Str, recorded: Str) -> Deed {
  Deed { id, grantor, grantee, recorded: date(recorded) }
}

fn describe(deed: Deed) -> Text {
  "{deed.recorded} {deed.grantor} to {deed.grantee} ({deed.id})"
}

fn print(report: Report) {
  match report.root {
    some(root) => Console.print("Root: {describe(root)}")
    none => Console.print("No root of title was found.")
  }

  for link in report.chain { Console.print("Chain: {describe(link)}") }
  for each in report.preserved {
    Console.print("Preserved: {each.interest} ({each.notices.map(notice => notice.id).join(", ")})")
  }

  for gap in report.gaps { Console.print("Gap: nothing leads to {describe(gap.deed)}") }
  for cycle in report.loops {
    Console.print("Loop: {cycle.deeds.map(each => each.id).join(", ")}")
  }

  for link in report.out_of_order {
    Console.print("Out of order: {link.first.id} was recorded after {link.second.id}")
  }
}

fn main() {
  owner_deed = deed("910/44", "Ruth Okafor", "Lena Park", "2019-08-30")
  county = County {
    deeds: [
      deed("112/7", "Hale Farms", "Ida Brandt", "1948-04-12"),
      deed("305/81", "Ida Brandt", "J. T. Moss", "1979-10-02"),
      deed("540/19", "JT Moss Jr.", "Ruth Okafor", "1996-02-20"),
      deed("540/18", "J T MOSS", "Ruth Okafor", "1996-02-20"),
      deed("702/3", "Ruth Okafor", "Okafor Trust", "2006-05-15"),
      deed("788/60", "Okafor Trust", "Ruth Okafor", "2011-11-01"),
      owner_deed,
    ],
    notices: [
      Notice { id: "290/5", interest: "Cart path of 1921", recorded: date("1976-03-09") },
      Notice { id: "615/72", interest: "Mineral rights of 1948", recorded: date("2001-07-23") },
    ],
  }

  print(titleroot.search(owner_deed, date("2027-01-07"), from => county.look_up(from), normalize))
}
