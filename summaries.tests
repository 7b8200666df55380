// Short forms of the searches' answers, with each deed known by its number, so that an example can
// give a whole answer.
import ./samples { deed }
import ./titleroot { Deed, Report, ShortDeed }
import ./whole_index { decimals_from, ownership_from }

// A report by its deeds' numbers. Each gap comes with what it lists as offered instead.
pub data Summary {
  root: Int? = none,
  chain: List<Int> = [],
  preserved: List<Text> = [],
  gaps: List<(Int, List<Int>)> = [],
  loops: List<List<Int>> = [],
  out_of_order: List<(Int, Int)> = [],
}

pub fn number(of: Deed) -> Int { of.id.to_int() else panic("ids are numbers") }

pub fn summary(report: Report) -> Summary {
  Summary {
    root: report.root.map(root => number(root)),
    chain: report.chain.map(number),
    preserved: report.preserved.map(each => each.interest),
    gaps: report.gaps.map(gap => (number(gap.deed), gap.unmatched.map(number))),
    loops: report.loops.map(each => each.deeds.map(number)),
    out_of_order: report.out_of_order.map(link => (number(link.first), number(link.second))),
  }
}

// Numbers the deeds from 1.
pub fn numbered(deeds: [Deed]) -> List<Deed> {
  List.filled_by(deeds.size, i => Deed { ..deeds[i], id: "{i + 1}" })
}

// An ownership search by its deeds' numbers. A holding is a name, a share and a root.
pub data Owners {
  report: Summary,
  holdings: List<(Text, Text, Int)> = [],
  unaccounted: Text = "0",
  short: List<(Int, Text)> = [],
}

// Searches from the last deed. The shares are fractions, or decimals if there are `places`.
pub fn owners(deeds: [Deed], places: Int? = none, max_deeds: Size = 100) -> Owners {
  owner = deeds[deeds.size - 1]
  if places is some(count) {
    found = decimals_from(owner, deeds, count, max_deeds)
    holdings = found.holdings.map(each => (each.name, "{each.share}", number(each.root)))
    return Owners.of(found.report, holdings, "{found.unaccounted}", found.short_deeds)
  }

  exact = ownership_from(owner, deeds, max_deeds)
  holdings = exact.holdings.map(each => (each.name, "{each.share}", number(each.root)))
  Owners.of(exact.report, holdings, "{exact.unaccounted}", exact.short_deeds)
}

fn Owners.of(
  report: Report,
  holdings: [(Text, Text, Int)],
  unaccounted: Str,
  short: [ShortDeed],
) -> Owners {
  Owners {
    report: summary(report),
    holdings,
    unaccounted,
    short: short.map(each => (number(each.deed), "{each.conveyed}")),
  }
}

// Ann's deed to P0, and then deeds from P0 to P1 and Q1, from P1 to P2 and Q2, and so on.
pub fn halvings(count: Size) -> List<Deed> {
  numbered([deed("Ann", "P0", "1970")]) + List.filled_by(count, i => Deed {
    ..deed("P{i}", "P{i + 1}&Q{i + 1}", "2000"),
    id: "{i + 2}",
  })
}
