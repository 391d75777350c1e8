import ./estate { Metric }
import ./samples {
  bought, desktop, held, limited_to, located, locking, older, on_day, on_device, server,
  with_downgrade, with_second_device,
}

// Audits one license that stands behind all of the installations.
fn audit_one(entitlement: Entitlement, installations: List<Installation>) -> Breach? {
  all = List.filled_by(installations.size, at => Size(at))
  grant = Grant { entitlement: 0, licenses: 1, installations: all }
  audit(Estate { entitlements: [entitlement], installations }, [grant])
}

test "a license stays within its product, versions and territories" {
  license = bought("e", "A", 1, :device)
  pc = desktop("pc", "A")
  expect audit_one(license, [pc]) is none
  expect audit_one(license, [Installation { ..pc, product: "db" }]) == :outside_rights

  expect audit_one(license, [older(pc)]) == :outside_rights
  expect audit_one(with_downgrade(license), [older(pc)]) is none
  expect audit_one(with_downgrade(license), [Installation { ..pc, version: "3" }])
    == :outside_rights

  expect audit_one(limited_to(["FR", "DE"], license), [pc]) is none
  expect audit_one(limited_to(["FR"], license), [pc]) == :outside_rights
  expect audit_one(limited_to([], license), [pc]) == :outside_rights
}

test "only core licenses cover servers, and only a person has a user license" {
  expect audit_one(bought("e", "A", 1, :core), [desktop("pc", "A")]) == :outside_rights
  expect audit_one(bought("e", "A", 1, :user), [desktop("kiosk", "A")]) == :outside_rights
  expect audit_one(bought("e", "A", 1, each(:user, :device)), [server("s", "A", 1)])
    == :outside_rights
}

test "a user license covers all of one person's devices" {
  license = bought("e", "A", 1, :user)
  anns = [desktop("a", "A", "ann"), desktop("b", "A", "ann"), desktop("c", "A", "ann")]
  expect audit_one(license, anns) is none
  expect audit_one(license, [anns[0], desktop("d", "A", "bo")]) == :outside_rights
  expect audit_one(license, [anns[0], desktop("d", "B", "ann")]) == :outside_rights
}

test "a device license covers one device, or two of one person's with second-device rights" {
  license = with_downgrade(bought("e", "A", 1, :device))
  paired = with_second_device(license)
  anns = [desktop("a", "A", "ann"), desktop("b", "A", "ann"), desktop("c", "A", "ann")]
  expect audit_one(license, [anns[0], on_device("a", older(anns[1]))]) is none
  expect audit_one(license, [anns[0], anns[1]]) == :outside_rights

  expect audit_one(paired, [anns[0], anns[1]]) is none
  expect audit_one(paired, anns) == :outside_rights
  expect audit_one(paired, [anns[0], desktop("d", "A", "bo")]) == :outside_rights
  expect audit_one(paired, [desktop("kiosk", "A"), desktop("till", "A")]) == :outside_rights
  expect audit_one(limited_to(["DE"], paired), [anns[0], located("FR", anns[1])]) == :outside_rights
}

fn grant(entitlement: Size, licenses: Int, installation: Size) -> Grant {
  Grant { entitlement, licenses, installations: [installation] }
}

test "a count can't be exceeded, or evened out by a negative grant" {
  estate = Estate {
    entitlements: [bought("e", "A", 8, :core)],
    installations: [server("s", "A", 6), server("t", "A", 6)],
  }

  expect audit(estate, [grant(0, 6, 0), grant(0, 2, 1)]) is none
  expect audit(estate, [grant(0, 6, 0), grant(0, 3, 1)]) == :overused
  expect audit(estate, [grant(0, 9, 0), grant(0, -1, 1)]) == :outside_rights
  expect audit(estate, [each(grant(1, 1, 0), grant(0, 1, 2))]) == :outside_rights
}

test "cores can't be lent while the owner's server lacks even one" {
  estate = Estate {
    entitlements: [bought("e", "A", 8, :core)],
    installations: [server("own", "A", 6), server("other", "B", 2)],
  }

  expect audit(estate, [grant(0, 6, 0), grant(0, 2, 1)]) is none
  expect audit(estate, [grant(0, 5, 0), grant(0, 2, 1)]) == :unfair_loan
}

test "a license that its owner can't use may be lent" {
  estate = Estate {
    entitlements: [limited_to(["FR"], bought("e", "A", 1, :device))],
    installations: [desktop("own", "A"), located("FR", desktop("other", "B"))],
  }

  expect audit(estate, [grant(0, 1, 1)]) is none
}

test "an installation can't be given more licenses than it requires" {
  estate = Estate {
    entitlements: [bought("own", "A", 9, :core), bought("other", "B", 9, :core)],
    installations: [server("s", "A", 9)],
  }

  expect audit(estate, [grant(0, 9, 0)]) is none
  expect audit(estate, [grant(0, 9, 0), grant(1, 1, 0)]) == :oversupplied
}

test "a license can't lie spare while an installation that could use it is uncovered" {
  estate = Estate {
    entitlements: [bought("e", each("A", "B"), 4, :core), bought("desks", "A", 1, :device)],
    installations: [server("s", "A", 6)],
  }

  expect audit(estate, [grant(0, 4, 0)]) is none
  expect audit(estate, [grant(0, 3, 0)]) == :unused_spare
  expect audit(estate, []) == :unused_spare
}

// Audits a license that A borrows for all of the installations, while its own lie spare.
fn audit_loan(
  metric: Metric,
  own: List<Entitlement>,
  installations: List<Installation>,
) -> Breach? {
  entitlements = [with_downgrade(bought("lent", "B", 1, metric))] + own
  all = List.filled_by(installations.size, at => Size(at))
  audit(Estate { entitlements, installations }, [
    Grant { entitlement: 0, licenses: 1, installations: all },
  ])
}

test "nobody borrows for an installation while their own license for it lies spare" {
  pc = desktop("pc", "A")
  expect audit_loan(:device, [bought("own", "A", 1, :device)], [pc]) == :needless_loan
  expect audit_loan(:device, [bought("own", "A", 0, :device)], [pc]) is none
  expect audit_loan(:device, [bought("other", "C", 1, :device)], [pc]) is none
  expect audit_loan(:device, [bought("own", "A", 1, :device)], [older(pc)]) is none
}

test "nobody borrows a license while a cheaper one that would do lies spare" {
  pc = desktop("pc", "A")
  cheap = Entitlement { ..bought("other", "C", 1, :device), price: 9.99 }
  expect audit_loan(:device, [cheap], [pc]) == :needless_loan
  expect audit_loan(:device, [cheap], [older(pc)]) is none
  expect audit_loan(:user, [cheap], [desktop("a1", "A", "ann"), desktop("a2", "A", "ann")]) is none
}

test "a shared license may be borrowed only if the borrower's spares wouldn't replace it" {
  anns = [desktop("a1", "A", "ann"), desktop("a2", "A", "ann")]
  expect audit_loan(:user, [bought("own", "A", 1, :device)], anns) is none
  expect audit_loan(:user, [bought("own", "A", 2, :device)], anns) == :needless_loan
  expect audit_loan(:user, [bought("own", "A", 1, :user)], anns) == :needless_loan

  both = [server("new", "A", 1), on_device("new", older(server("old", "A", 1)))]
  new_only = bought("v2", "A", 1, :core)
  old_only = Entitlement { ..new_only, id: "v1", version: "1" }
  expect audit_loan(:core, [new_only], both) is none
  expect audit_loan(:core, [new_only, old_only], both) == :needless_loan
}

test "a server that was covered has to stay so, but cores that covered nothing may move" {
  estate = Estate {
    entitlements: [bought("e", "A", 4, :core)],
    installations: [server("small", "A", 4), server("large", "A", 8)],
  }

  expect check_kept(estate, [grant(0, 4, 1)], [grant(0, 4, 0)])
  expect not check_kept(estate, [grant(0, 4, 0)], [grant(0, 3, 0), grant(0, 1, 1)])
}

fn stayed(holding: Size, licenses: Int, installations: List<Size>) -> Grant {
  Grant { entitlement: 0, licenses, installations, holding }
}

test "a license may be idle only until the day that it's free" {
  (date, breach) = each(("03-31", none), ("04-01", some(Breach.outside_rights)))
  license = locking(bought("e", "A", 1, :device))
  estate = on_day(date, [license], [desktop("new", "A")], [held("e", "old")])
  expect audit(estate, [stayed(0, 1, [])]) == breach
  expect audit(estate, [stayed(0, 1, []), grant(0, 1, 0)]) == (breach else :overused)
}

test "a locked loan may stay though its owner is short, or its borrower has a spare" {
  (date, is_allowed) = each(("03-31", true), ("04-01", false))
  (spares, waiting) = each((0, 1), (1, 0))
  estate = on_day(
    date,
    [locking(bought("e", "B", 1, :device)), bought("own", "A", spares, :device)],
    [desktop("a", "A")] + List.filled(waiting, desktop("b", "B")),
    [held("e", "a")],
  )

  expect (audit(estate, [stayed(0, 1, [0])]) is none) == is_allowed
}

test "locked licenses all have to stay, free ones needn't, and no more can than were held" {
  license = locking(bought("e", "A", 9, :core))
  locked = on_day("03-31", [license], [server("s", "A", 9)], [held("e", "s", 6)])
  free = on_day("04-01", [license], [server("s", "A", 9)], [held("e", "s", 6)])
  expect check_holdings(locked, [6], [stayed(0, 4, [0]), stayed(0, 2, [])])
  expect not check_holdings(locked, [6], [stayed(0, 4, [0]), grant(0, 2, 0)])
  expect check_holdings(locked, [4], [stayed(0, 4, [0]), grant(0, 2, 0)])
  expect check_holdings(free, [6], [stayed(0, 4, [0])])
  expect not check_holdings(free, [6], [stayed(0, 7, [0])])
}

test "a license has stayed only if it covers something on its holder" {
  estate = on_day(
    "02-01",
    [with_second_device(bought("e", "A", 1, :device)), bought("f", "A", 1, :device)],
    [desktop("desk", "A", "ann"), desktop("laptop", "A", "ann"), desktop("desk", "B")],
    [held("e", "desk")],
  )

  expect check_holdings(estate, [1], [stayed(0, 1, [0, 1])])
  expect not check_holdings(estate, [1], [stayed(0, 1, [each(1, 2)])])
  expect not check_holdings(estate, [1], [Grant { ..stayed(0, 1, [0]), entitlement: 1 }])
}
