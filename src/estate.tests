import ./coverage { cover }
import ./reports { covered_in, payments }
import ./samples {
  bought, day, desktop, held, limited_to, located, older, on_day, on_device, priced, server,
}

fn validate(installations: List<Installation>) {
  Estate { entitlements: [], installations }.validate()
}

test "an id can't be used twice" {
  entitlements = [bought("e", "A", 1, :user), bought("e", "B", 2, :core)]
  expect Estate { entitlements, installations: [] }.validate() fails :repeated_entitlement("e")
  expect validate([desktop("i", "A"), desktop("i", "B")]) fails :repeated_installation("i")
}

test "installations on one device have to agree about it" {
  other = each(located("FR", desktop("b", "A")), desktop("b", "A", "ann"), server("b", "A", 4))
  expect validate([desktop("a", "A"), on_device("a", other)]) fails :conflicting_device("a", "b")
}

test "a device may have two versions, and its name may recur in another subsidiary or product" {
  validate([
    server("a", "A", 8),
    on_device("a", older(server("b", "A", 8))),
    on_device("a", desktop("c", "B", "ann")),
    Installation { ..server("d", "A", 4), device: "a", product: "db" },
  ])
}

test "names that differ only in case are different territories and subsidiaries" {
  report = cover(Estate {
    entitlements: [priced(100.00, limited_to(["DE"], bought("e", "A", 2, :device)))],
    installations: [located("de", desktop("p", "A")), desktop("q", "a")],
  })

  expect covered_in(report) == ["q"] and payments(report) == ["a owes A 100.00 for e", "A buys 1"]
  expect report.entitlements[0].spare == 1 and report.shortfall[0].territory == "de"
}

test "cores that can't be added up are refused" {
  validate([server("a", "A", Int.max_value())])
  expect validate([server("a", "A", Int.max_value()), server("b", "A", 1)]) fails :too_many_cores
}

test "holdings need a date, and can't begin after it" {
  estate = on_day("02-01", [], [], [held("e", "pc", 1, "02-01")])
  estate.validate()
  expect Estate { ..estate, date: none }.validate() fails :holdings_without_date
  expect Estate { ..estate, date: day("01-31") }.validate() fails :held_after_date("e", "pc")
}

test "holdings of one entitlement that can't be added up are refused" {
  most = held("e", "s", Int.max_value())
  on_day("02-01", [], [], [most, held("f", "s")]).validate()
  expect on_day("02-01", [], [], [most, held("e", "t")]).validate() fails :too_many_held("e")
}

const sample = """
  \{"entitlements": [\{"id": "e", "owner": "A", "product": "cad", "version": "2",
    "territories": \{"only": ["DE"]}, "metric": "device", "second_device": true, "count": 3,
    "price": 10.50, "lock_days": 3650}],
   "date": "2027-02-01",
   "holdings": [\{"entitlement": "e", "subsidiary": "A", "holder": "i", "licenses": 2,
    "since": "2027-01-01"}],
   "installations": [\{"id": "i", "subsidiary": "A", "product": "cad", "version": "2",
    "territory": "DE", "device": "i", "cores": 4}]}
  """

test "an estate is read from JSON" {
  estate = json.decode_strict<Estate>(sample)
  expect estate.entitlements[0].territories == :only(["DE"])
  expect estate.entitlements[0].price == 10.50
  expect estate.installations == [server("i", "A", 4)]
  expect estate.date == day("02-01") and estate.holdings == [held("e", "i", 2)]
}

test "a value that makes no sense is refused as it's read" {
  (good, bad) = each(
    (`"count": 3`, `"count": -1`),
    (`"count": 3`, `"count": 2.5`),
    (`"cores": 4`, `"cores": 0`),
    (`"price": 10.50`, `"price": -1`),
    (`"price": 10.50`, `"price": 10.505`),
    (`"lock_days": 3650`, `"lock_days": 3651`),
    (`"lock_days": 3650`, `"lock_days": -1`),
    (`"licenses": 2`, `"licenses": 0`),
    (`"2027-02-01"`, `"2027-02-29"`),
    (`"2027-02-01"`, `"2027-2-1"`),
    (`"2027-01-01"`, "20000"),
    (`"owner": "A"`, `"owner": ""`),
    (`"metric": "device"`, `"metric": "user"`),
    (`"territories": {"only": ["DE"]},`, ""),
  )
  expect json.decode_strict<Estate>(sample.replace(good, bad)) fails json.Error { .. }
}
