import ./coverage { cover }
import ./estate { Installation }
import ./reports { outline }
import ./samples { bought, desktop, devices, held, licenses, on_day, server }

test "the excess is dropped from those who are gone, then borrowers, and last listed first" {
  holdings = [
    held("e", "gone1"),
    Holding { ..held("e", "b1"), subsidiary: "B" },
    held("e", "a1"),
    held("e", "gone2"),
    Holding { ..held("e", "b2"), subsidiary: "B" },
    held("e", "a2"),
  ]
  installations = [desktop("a1", "A"), desktop("a2", "A"), desktop("b1", "B"), desktop("b2", "B")]
  count = each(0..=7)
  dropped = [3, 0, 4, 1, 5, 2].first_items(max(6 - count, 0)).map(at => at)
  expect standing(on_day("02-01", [bought("e", "A", count, :device)], installations, holdings))
    == List.filled_by(6, at => Int(not dropped.has(at)))
}

test "a holding can lose some of its licenses, and only its own entitlement's cut touches it" {
  expect standing(
    on_day(
      "02-01",
      [bought("e", "A", 20, :core), bought("f", "A", 8, :core)],
      [server("s", "A", 16), server("t", "A", 16)],
      [held("e", "s", 16), held("e", "t", 8), held("f", "t", 8), held("sold", "t", 3)],
    )
  ) == [16, 4, 8, 0]
}

test "a holder is gone if it has no installation of that product, in that subsidiary" {
  other = each(
    Installation { ..desktop("pc", "A", "ann"), product: "db" },
    desktop("pc", "B", "ann"),
    desktop("ann", "A"),
  )
  expect standing(
    on_day(
      "02-01",
      [bought("e", "A", 1, :user)],
      [other, desktop("desk", "A", "bo")],
      [held("e", "ann"), held("e", "bo")],
    )
  ) == [0, 1]
}

test "a cut drops the holder that's gone, and then the last listed" {
  holdings = ["old", "pc1", "pc2", "pc3"].map(name => held("e", name))
  expect outline(
    cover(on_day("02-01", [licenses("e", "A", 2)], devices(["pc1", "pc2", "pc3"]), holdings))
  ) == ["pc3 lacks 1", "A buys 1", "e -1 for A's old", "e -1 for A's pc3"]
}
