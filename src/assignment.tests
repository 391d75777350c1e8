import ./coverage { cover }
import ./estate { Entitlement, Installation }
import ./model
import ./reports { charges_in, covered_in, to_buy }
import ./samples {
  bought, desktop, limited_to, located, older, on_device, priced, server, with_downgrade,
  with_second_device,
}
import ./worlds

// Each grant as "entitlement: installations", with its number of licenses if that's not one.
fn assigned(entitlements: List<Entitlement>, installations: List<Installation>) -> List<Text> {
  assign(Estate { entitlements, installations }).map(grant => {
    number = if grant.licenses == 1 { "" } else { " x{grant.licenses}" }
    ids = grant.installations.map(at => installations[at].id).join(" ")
    "{entitlements[grant.entitlement].id}{number}: {ids}"
  })
}

test "nothing is granted without licenses or installations" {
  expect assigned([], [desktop("pc", "A")]).is_empty()
  expect assigned([bought("e", "A", 1, :device)], []).is_empty()
  expect assigned([bought("e", "A", 0, :device)], [desktop("pc", "A")]).is_empty()
}

test "a license with downgrade rights moves to the installation that needs them" {
  expect assigned(
    [with_downgrade(bought("flexible", "A", 1, :device)), bought("plain", "A", 1, :device)],
    [desktop("new", "A"), older(desktop("old", "A"))],
  ) == ["plain: new", "flexible: old"]
}

test "the purchaser is served first, even if a loan would cover more" {
  expect assigned(
    [bought("e", "A", 1, :user)],
    [desktop("b1", "B", "bo"), desktop("b2", "B", "bo"), desktop("a", "A", "ann")],
  ) == ["e: a"]
}

test "a purchaser moves onto a regional spare so that its worldwide license can be lent" {
  expect assigned(
    [bought("world", "A", 1, :device), limited_to(["DE"], bought("german", "C", 1, :device))],
    [desktop("a", "A"), located("FR", desktop("b", "B"))],
  ) == ["german: a", "world: b"]
}

test "room that a purchaser makes goes to its own uncovered installation" {
  expect assigned(
    [bought("world", "A", 1, :device), limited_to(["DE"], bought("german", "C", 1, :device))],
    [located("FR", desktop("b", "B")), desktop("a1", "A"), located("FR", desktop("a2", "A"))],
  ) == ["german: a1", "world: a2"]
}

test "a purchaser isn't moved onto a loan that its borrower could have had instead" {
  french = limited_to(["FR"], bought("french", "A", 1, :device))
  expect assigned(
    [french, Entitlement { ..bought("world", "B", 2, :device), price: 5.00 }],
    [located("FR", desktop("c", "C")), located("FR", desktop("b", "B")), desktop("a", "A")],
  ) == ["french: c", "world: b", "world: a"]
}

test "the cheapest spare is borrowed" {
  cheap = Entitlement { ..bought("cheap", "C", 1, :device), price: 9.99 }
  expect assigned([bought("dear", "A", 1, :device), cheap], [desktop("b", "B")]) == ["cheap: b"]
}

test "the cheapest spare is borrowed, even if it only came free late in the search" {
  cheap = Entitlement { ..bought("cheap", "B", 1, :core), version: "1", price: 6.00 }
  expect assigned(
    [with_downgrade(bought("dear", "C", 2, :core)), cheap],
    [
      older(server("a", "A", 1)),
      server("new", "B", 1),
      on_device("new", older(server("old", "B", 1))),
    ],
  ) == ["cheap: a", "dear: new old"]
}

test "a user license goes to the person with the most installations" {
  expect assigned(
    [bought("user", "A", 1, :user), bought("device", "A", 1, :device)],
    [desktop("b", "A", "bo"), desktop("a1", "A", "ann"), desktop("a2", "A", "ann")],
  ) == ["device: b", "user: a1 a2"]
}

test "second-device rights cover a person's devices two at a time" {
  expect assigned(
    [with_second_device(bought("e", "A", 2, :device))],
    ["a1", "a2", "a3", "a4", "a5"].map(id => desktop(id, "A", "ann")),
  ) == ["e: a1 a2", "e: a3 a4"]
}

test "two versions on a device share a license if one has rights to both" {
  both = [desktop("new", "A"), on_device("new", older(desktop("old", "A")))]
  expect assigned([with_downgrade(bought("e", "A", 2, :device))], both) == ["e: new old"]

  old_only = Entitlement { ..bought("v1", "A", 1, :device), version: "1" }
  expect assigned([bought("v2", "A", 1, :device), old_only], both) == ["v2: new", "v1: old"]
}

test "copies of a version count once, so a license goes where it saves the most purchases" {
  copies = ["k1", "k2", "k3"].map(id => on_device("kiosk", desktop(id, "A")))
  anns = [desktop("a1", "A", "ann"), desktop("a2", "A", "ann")]
  expect assigned([with_second_device(bought("e", "A", 1, :device))], copies + anns) == ["e: a1 a2"]
  expect assigned([with_second_device(bought("e", "A", 2, :device))], copies + anns)
    == ["e: k1 k2 k3", "e: a1 a2"]
}

test "where the purchases are the same, a license goes to the device with more copies" {
  copies = ["k1", "k2"].map(id => on_device("kiosk", desktop(id, "A")))
  expect assigned([bought("e", "A", 1, :device)], [desktop("pc", "A")] + copies) == ["e: k1 k2"]
}

test "a borrowed user license frees the device license that the person had" {
  expect assigned(
    [bought("own", "A", 1, :device), bought("user", "B", 1, :user)],
    [desktop("a1", "A", "ann"), desktop("a2", "A", "ann"), desktop("kiosk", "A")],
  ) == ["user: a1 a2", "own: kiosk"]
}

test "a person changes to device licenses so that another can have the user license" {
  expect assigned(
    [bought("user", "A", 1, :user), limited_to(["DE"], bought("german", "A", 2, :device))],
    [desktop("a1", "A", "ann"), desktop("a2", "A", "ann"), located("FR", desktop("b", "A", "bo"))],
  ) == ["german: a1", "german: a2", "user: b"]
}

test "a trade may uncover one installation to cover two" {
  bos = ["b1", "b2"].map(id => located("FR", desktop(id, "A", "bo")))
  expect assigned(
    [bought("user", "A", 1, :user), limited_to(["DE"], bought("german", "A", 1, :device))],
    [desktop("a1", "A", "ann"), desktop("a2", "A", "ann")] + bos,
  ) == ["german: a1", "user: b1 b2"]
}

test "a purchaser's installation isn't traded for a borrower's two" {
  bos = ["b1", "b2"].map(id => located("FR", desktop(id, "B", "bo")))
  expect assigned(
    [bought("user", "A", 1, :user), limited_to(["DE"], bought("german", "C", 1, :device))],
    [desktop("a1", "A", "ann"), desktop("a2", "A", "ann")] + bos,
  ) == ["user: a1 a2"]
}

test "a trade doesn't lend the license that would make room for a purchaser's installation" {
  german = limited_to(["DE"], bought("german", "C", 1, :device))
  european = limited_to(["DE", "FR"], bought("european", "A", 1, :device))
  in_paris = [desktop("a", "A", "ann"), desktop("till", "A")].map(at => located("FR", at))
  bos = ["b1", "b2"].map(id => located("US", desktop(id, "B", "bo")))
  expect assigned(
    [german, european, bought("user", "A", 1, :user)],
    [desktop("kiosk", "A")] + in_paris + bos,
  ) == ["german: kiosk", "user: a", "european: till"]
}

test "a shared license isn't borrowed while the subsidiary's own would cover each device" {
  anns = [desktop("a1", "A", "ann"), desktop("a2", "A", "ann")]
  bos = ["b1", "b2", "b3"].map(id => located("FR", desktop(id, "A", "bo")))
  expect assigned([bought("own", "A", 2, :device), bought("user", "B", 2, :user)], bos + anns)
    == ["user: b1 b2 b3", "own: a1", "own: a2"]
}

test "a shared license isn't borrowed while the subsidiary's own would cover the devices in pairs" {
  paired = with_second_device(bought("paired", "A", 1, :device))
  newer = Entitlement { ..paired, id: "newer", version: "3", downgrades: ["2"], price: 3.00 }
  v3 = Entitlement { ..bought("v3", "A", 1, :device), version: "3" }
  user = Entitlement { ..bought("user", "B", 1, :user), version: "3", downgrades: ["1", "2"] }
  anns = ["a1", "a2", "a3", "a4", "a5"].map(id => desktop(id, "A", "ann"))
  expect assigned(
    [user, newer, with_downgrade(paired), v3],
    [
      older(anns[0]),
      anns[1],
      older(anns[2]),
      Installation { ..anns[3], version: "3", device: "a1" },
      anns[4],
    ],
  ) == ["paired: a1 a3", "newer: a2 a5", "v3: a4"]
}

test "a server's cores may come from its own licenses and a loan" {
  expect assigned([bought("a", "A", 12, :core), bought("b", "B", 8, :core)], [server("s", "A", 16)])
    == ["a x12: s", "b x4: s"]
}

test "cores complete the servers that they can, and the rest are held for another" {
  expect assigned(
    [bought("e", "A", 14, :core)],
    [server("large", "A", 16), server("medium", "A", 8), server("small", "A", 4)],
  ) == ["e x2: large", "e x8: medium", "e x4: small"]
}

test "copies of a version don't make a server seem further from complete" {
  copies = ["s1", "s2"].map(id => on_device("small", server(id, "A", 4)))
  expect assigned([bought("e", "A", 6, :core)], [server("large", "A", 6)] + copies)
    == ["e x2: large", "e x4: s1 s2"]
}

test "servers that tie for scarce cores go in order, even for a version that nobody owns" {
  (ids, covered, short) =
    each<(Str, List<Text>, Int)>(("x1 x2 y1 y3", ["x1", "x2"], 16), ("y1 y3 x1 x2", ["y1"], 24))
  report = cover(Estate {
    entitlements: [priced(100.00, with_downgrade(bought("e", "A", 8, :core)))],
    installations: samples.installed(ids, cores: 8)
      .map(it => Installation { ..it, subsidiary: "B" }),
  })

  expect covered_in(report) == covered and charges_in(report) == ["B owes A 800.00 for e"]
  expect to_buy(report) == short and report.shortfall.all(line => line.subsidiary == "B")
}

test "a server that can't be completed doesn't take cores from one that can" {
  expect assigned(
    [bought("world", "A", 2, :core), limited_to(["FR"], bought("french", "A", 6, :core))],
    [server("small", "A", 4), located("FR", server("large", "A", 8))],
  ) == ["world x2: large", "french x6: large"]
}

test "completing one version on a server doesn't hold cores for another that can't be completed" {
  old_only = Entitlement { ..bought("v1", "A", 2, :core), version: "1" }
  french = limited_to(["FR"], bought("french", "A", 4, :core))
  both = [server("new", "A", 2), on_device("new", older(server("old", "A", 2)))]
  expect assigned(
    [old_only, french, bought("v2", "A", 1, :core)],
    both + [located("FR", server("paris", "A", 5))],
  ) == ["v1 x2: old", "french x4: paris", "v2: paris"]
}

test "a purchaser keeps cores for its own server, even if they can't complete it" {
  expect assigned([bought("e", "A", 8, :core)], [server("other", "B", 8), server("own", "A", 16)])
    == ["e x8: own"]
}

test "a purchaser's cores move to the server that a loan can complete" {
  expect assigned(
    [bought("own", "A", 4, :core), limited_to(["FR"], bought("french", "B", 4, :core))],
    [server("german", "A", 8), located("FR", server("paris", "A", 8))],
  ) == ["own x4: paris", "french x4: paris"]
}

test "a purchaser doesn't lend the cores that would make room for its uncovered server" {
  german = limited_to(["DE"], bought("german", "A", 5, :core))
  old_only = Entitlement { ..bought("v1", "B", 1, :core), version: "1" }
  both = [server("new", "A", 1), on_device("new", older(server("old", "A", 1)))]
  expect assigned(
    [bought("world", "A", 1, :core), german, old_only],
    [server("b", "B", 5)] + both + [located("FR", server("paris", "A", 2))],
  ) == ["german x4: b", "german: new", "v1: old", "world: paris"]
}

test "a loan goes to the server that's nearest to complete" {
  expect assigned(
    [bought("own", "A", 12, :core), bought("spare", "C", 8, :core)],
    [server("b", "B", 8), server("a", "A", 16)],
  ) == ["spare x4: b", "own x12: a", "spare x4: a"]
}

test "two versions on a server share cores that have rights to both" {
  expect assigned(
    [with_downgrade(bought("both", "A", 6, :core)), bought("plain", "A", 9, :core)],
    [server("new", "A", 8), on_device("new", older(server("old", "A", 8)))],
  ) == ["both x6: new old", "plain x2: new"]
}

test "cores that two versions can share go to the server that runs both" {
  expect assigned(
    [with_downgrade(bought("e", "A", 4, :core))],
    [
      server("single", "A", 4),
      server("new", "A", 4),
      on_device("new", older(server("old", "A", 4))),
    ],
  ) == ["e x4: new old"]
}

test "a subsidiary doesn't have more to buy just because another one runs the product" {
  french = limited_to(["FR"], bought("french", "A", 2, :core))
  own = [
    located("FR", server("paris", "A", 6)),
    server("new", "A", 6),
    on_device("new", older(server("old", "A", 6))),
  ]
  others: List<Installation> = each([], [server("b", "B", 1)])
  expect assigned([french, with_downgrade(bought("both", "A", 1, :core))], own + others)
    == ["french x2: paris", "both: new old"]
}

test "two versions change to separate cores so that another server can have the shared ones" {
  new_only = limited_to(["DE"], bought("v2", "A", 4, :core))
  old_only = Entitlement { ..new_only, id: "v1", version: "1" }
  expect assigned(
    [with_downgrade(bought("both", "A", 4, :core)), new_only, old_only],
    [
      server("new", "A", 4),
      on_device("new", older(server("old", "A", 4))),
      located("FR", server("paris", "B", 4)),
    ],
  ) == ["v2 x4: new", "v1 x4: old", "both x4: paris"]
}

test "two versions change to shared cores so that another server can have the separate ones" {
  new_only = bought("v2", "A", 4, :core)
  old_only = Entitlement { ..new_only, id: "v1", version: "1" }
  abroad = [server("new-b", "B", 4), older(server("old-b", "B", 4))].map(at => located("FR", at))
  expect assigned(
    [limited_to(["DE"], with_downgrade(bought("both", "C", 4, :core))), new_only, old_only],
    [server("new", "A", 4), on_device("new", older(server("old", "A", 4)))] + abroad,
  ) == ["both x4: new old", "v2 x4: new-b", "v1 x4: old-b"]
}

test "shared cores aren't borrowed while the subsidiary's own would cover each version" {
  old_only = Entitlement { ..bought("v1", "A", 4, :core), version: "1" }
  expect assigned(
    [with_downgrade(bought("both", "B", 8, :core)), old_only, bought("v2", "A", 3, :core)],
    [server("new", "A", 4), on_device("new", older(server("old", "A", 4)))],
  ) == ["both: new old", "v2 x3: new", "v1 x3: old"]
}

test "huge counts take no longer than small ones" {
  huge = Int.max_value()
  expect assigned(
    [bought("a", "A", 1, :core), bought("b", "B", huge, :core)],
    [server("s", "A", huge)],
  ) == ["a: s", "b x{huge - 1}: s"]
}

// `assign` checks its answer against the proposal's `alone`, which would be no check if that were
// empty.
test "a proposal says what each subsidiary would be assigned if it stood alone" (seed: u32) {
  estate = worlds.mixed(seed, 14)
  proposed = propose(estate, []).alone
  for subsidiary in worlds.subsidiaries {
    own = model.alone(estate, subsidiary)
    grants = assign(own)
    for at, installed in own.installations {
      position = estate.installations.find(installed) else panic("it came from the estate")
      expect model.lacking(estate, proposed, position) == model.lacking(own, grants, at)
    }
  }
}
