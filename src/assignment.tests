import ./estate { Entitlement, Installation }
import ./samples {
  bought, desktop, limited_to, located, older, on_device, with_downgrade, with_second_device,
}

// Each grant as "entitlement: installations", with its number of licenses if that's not one.
fn assigned(entitlements: List<Entitlement>, installations: List<Installation>) -> List<Text> {
  assign(Estate { entitlements, installations }).map(grant => {
    number = if grant.licenses == 1 { "" } else { " x{grant.licenses}" }
    ids = grant.installations.map(at => installations[at].id).join(" ")
    "{entitlements[grant.entitlement].id}{number}: {ids}"
  })
}

test "nothing is granted without licenses or installations" {
  expect assigned([], [desktop("pc", "A")]).is_empty()
  expect assigned([bought("e", "A", 1, :device)], []).is_empty()
  expect assigned([bought("e", "A", 0, :device)], [desktop("pc", "A")]).is_empty()
}

test "a license with downgrade rights moves to the installation that needs them" {
  expect assigned(
    [with_downgrade(bought("flexible", "A", 1, :device)), bought("plain", "A", 1, :device)],
    [desktop("new", "A"), older(desktop("old", "A"))],
  ) == ["plain: new", "flexible: old"]
}

test "the purchaser is served first, even if a loan would cover more" {
  expect assigned(
    [bought("e", "A", 1, :user)],
    [desktop("b1", "B", "bo"), desktop("b2", "B", "bo"), desktop("a", "A", "ann")],
  ) == ["e: a"]
}

test "a purchaser moves onto a regional spare so that its worldwide license can be lent" {
  expect assigned(
    [bought("world", "A", 1, :device), limited_to(["DE"], bought("german", "C", 1, :device))],
    [desktop("a", "A"), located("FR", desktop("b", "B"))],
  ) == ["german: a", "world: b"]
}

test "room that a purchaser makes goes to its own uncovered installation" {
  expect assigned(
    [bought("world", "A", 1, :device), limited_to(["DE"], bought("german", "C", 1, :device))],
    [located("FR", desktop("b", "B")), desktop("a1", "A"), located("FR", desktop("a2", "A"))],
  ) == ["german: a1", "world: a2"]
}

test "the cheapest spare is borrowed" {
  cheap = Entitlement { ..bought("cheap", "C", 1, :device), price: 9.99 }
  expect assigned([bought("dear", "A", 1, :device), cheap], [desktop("b", "B")]) == ["cheap: b"]
}

test "a user license goes to the person with the most installations" {
  expect assigned(
    [bought("user", "A", 1, :user), bought("device", "A", 1, :device)],
    [desktop("b", "A", "bo"), desktop("a1", "A", "ann"), desktop("a2", "A", "ann")],
  ) == ["device: b", "user: a1 a2"]
}

test "second-device rights cover a person's devices two at a time" {
  expect assigned(
    [with_second_device(bought("e", "A", 2, :device))],
    ["a1", "a2", "a3", "a4", "a5"].map(id => desktop(id, "A", "ann")),
  ) == ["e: a1 a2", "e: a3 a4"]
}

test "two versions on a device share a license if one has rights to both" {
  both = [desktop("new", "A"), on_device("new", older(desktop("old", "A")))]
  expect assigned([with_downgrade(bought("e", "A", 2, :device))], both) == ["e: new old"]

  old_only = Entitlement { ..bought("v1", "A", 1, :device), version: "1" }
  expect assigned([bought("v2", "A", 1, :device), old_only], both) == ["v2: new", "v1: old"]
}

test "a borrowed user license frees the device license that the person had" {
  expect assigned(
    [bought("own", "A", 1, :device), bought("user", "B", 1, :user)],
    [desktop("a1", "A", "ann"), desktop("a2", "A", "ann"), desktop("kiosk", "A")],
  ) == ["user: a1 a2", "own: kiosk"]
}
