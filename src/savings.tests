import ./estate { Entitlement, Estate, Installation }
import ./roster { Roster }
import ./samples {
  bought, desktop, limited_to, located, older, on_device, server, with_downgrade,
  with_second_device,
}

fn grant(entitlement: Size, licenses: Int, installations: List<Size>) -> Grant {
  Grant { entitlement, licenses, installations }
}

fn improved(
  entitlements: List<Entitlement>,
  installations: List<Installation>,
  grants: List<Grant>,
) -> List<Grant> {
  estate = Estate { entitlements, installations }
  make(samples.whole_market(estate, Roster.new(estate, [])), grants)
}

test "a loan stays if the spares would cover only some of its installations" {
  expect improved(
    [bought("own", "A", 1, :device), bought("user", "B", 1, :user)],
    [desktop("a1", "A", "ann"), desktop("a2", "A", "ann")],
    [grant(1, 1, [0, 1])],
  ) == [grant(1, 1, [0, 1])]
}

test "a flexible spare is left for the installation that has no other" {
  german = limited_to(["DE"], bought("german", "A", 1, :device))
  expect improved(
    [bought("world", "A", 1, :device), german, bought("user", "B", 1, :user)],
    [desktop("a1", "A", "ann"), located("FR", desktop("a2", "A", "ann"))],
    [grant(2, 1, [0, 1])],
  ) == [grant(0, 1, [1]), grant(1, 1, [0])]
}

test "a loan that's given back goes to an installation that was waiting" {
  expect improved(
    [limited_to(["DE"], bought("own", "A", 2, :device)), bought("user", "B", 1, :user)],
    [desktop("a1", "A", "ann"), desktop("a2", "A", "ann"), located("FR", desktop("c", "C", "cy"))],
    [grant(1, 1, [0, 1])],
  ) == [grant(0, 1, [0]), grant(0, 1, [1]), grant(1, 1, [2])]
}

test "a second device joins its user's license, and its loan goes back" {
  expect improved(
    [with_second_device(bought("own", "A", 1, :device)), bought("other", "B", 2, :device)],
    ["a1", "a2", "a3"].map(id => desktop(id, "A", "ann")),
    [grant(0, 1, [0]), grant(1, 1, [1]), grant(1, 1, [2])],
  ) == [grant(1, 1, [2]), grant(0, 1, [0, 1])]
}

test "a version shares as many of its server's cores as it lacks" {
  old_only = Entitlement { ..bought("v1", "A", 5, :core), version: "1" }
  expect improved(
    [with_downgrade(bought("both", "A", 8, :core)), old_only],
    [server("new", "A", 8), on_device("new", older(server("old", "A", 8)))],
    [grant(0, 8, [0]), grant(1, 5, [1])],
  ) == [grant(0, 5, [0]), grant(1, 5, [1]), grant(0, 3, [0, 1])]
}
