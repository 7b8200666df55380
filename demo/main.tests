import system { FakeLog, FakeStdout }

test "the demo prints a root, its chain, a preserved interest, a gap and a loop" {
  var stdout = FakeStdout.new()
  code = with Console = edit stdout, Log = FakeLog.new() { main() }
  expect code == 0
  expect stdout.out.utf8_lossy().lines() == [
    "Root: 1979-10-02 Ida Brandt to J. T. Moss (305/81)",
    "Chain: 1979-10-02 Ida Brandt to J. T. Moss (305/81)",
    "Chain: 1996-02-20 J T MOSS to Ruth Okafor (540/18)",
    "Chain: 2006-05-15 Ruth Okafor to Okafor Trust (702/3)",
    "Chain: 2011-11-01 Okafor Trust to Ruth Okafor (788/60)",
    "Chain: 2019-08-30 Ruth Okafor to Lena Park (910/44)",
    "Preserved: Mineral rights of 1948 (615/72)",
    "Gap: nothing leads to 1996-02-20 JT Moss Jr. to Ruth Okafor (540/19)",
    "Loop: 702/3, 788/60",
  ]
}

test "the demo's lookup finds the deeds that link only through a co-owner" {
  recorded = Date { year: 2010, month: 6, day: 1 }
  to_sue = Deed { id: "1", grantor: "Ann", grantee: "Bob", co_grantees: ["SUE"], recorded }
  to_val = Deed { id: "2", grantor: "Xia", grantee: "Val", recorded }
  sale = Deed { id: "3", grantor: "Sue", co_grantors: ["Val"], grantee: "Cy", recorded }
  county = County { deeds: [to_sue, to_val, sale], notices: [] }
  expect county.look_up(sale).deeds == [to_sue, to_val]
}
