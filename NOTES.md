# Notes

## Open questions about the spec
None.

## Rules that must always hold
README.md says which of these are checked on every call, and where the search can still miss one.

1. **Rights.** No entitlement is used more times than its count, and a license is never split. None
   covers another product, or a version or territory outside its rights, even on a second device.
2. **Sharing.** One license covers one person, one device or one core of one server, with all the
   installations there that it has rights to. Second-device rights add any one other device of the
   same primary user, but only while the license covers something on its holder.
3. **Whole servers.** A server counts as covered only when all its required cores are.
4. **Fair loans.** A subsidiary never lends a free license that its own uncovered installation could
   use, even if that's a server which it couldn't complete. Where no license can be shared, that
   includes using it by having its other installations change licenses, even borrowed ones. Where
   one can, the search tries for the same.
5. **Charges.** A subsidiary is charged once for each license that it borrows, at its entitlement's
   price, and for nothing else. That's so even if the license is idle, or its server is uncovered.
6. **No waste.** No installation has more licenses than it requires, and nobody is told to buy a
   license while one that would do lies spare. Nobody has a free loan that a cheaper spare would
   replace, or that their own spares would, even if it takes several.
7. **Promises.** What a subsidiary would cover alone is still covered when it shares, and unless
   more of its installations are then covered, it has no more to buy. Alone, it has the same
   holdings apart from its free loans. If it could do equally well in two ways, the promise goes to
   what's covered already.
8. **Locks.** A locked license never changes holder, and is dropped only when its count is cut. It
   serves its holder's installations before any free license does.
9. **Staying put.** A free license leaves a holder that still needs it only to leave less to buy, to
   cover more while uncovering nothing, or to keep one of these rules. A gain that a change of
   second device would bring as well is no reason.
10. **Reruns.** Running the same estate and date again with its report's holdings, with the lists in
    any order, changes no holding unless more is then covered or less is left to buy. This outranks
    the promises, which a run's new locks can change. So where some of a product's holdings began on
    the estate's own date, a move that only a promise calls for waits for a run on a later date.
11. **Statements.** A statement has all of its subsidiary's lines, just as the whole report gives
    them, and lists no other subsidiary's installations, devices or people.
12. **Earlier reports.** `--previous` refuses a statement or an estate, with exit code 1, since
    neither has all of the locks.

## Other rules

### Estates
- Names are compared exactly, so `DE` and `de` are two territories. People and devices are named
  within a subsidiary, so the same name in two subsidiaries means two people or devices.
- Installations of one product on one device have to agree on its territory, user and cores, or the
  estate is refused. So is one in which the cores, a charge or one entitlement's held licenses
  overflow 64 bits.
- An installation with `cores` takes only core licenses, which may come from several entitlements.
  One without takes only user or device licenses.
- All prices are in one currency.
- An empty list of `holdings` is the same as none.
- `--previous` takes a file for an estate if it has `entitlements` and no `shortfall`. A report that
  has been cut down to its `holdings` is accepted.

### Who is served first
- Copies of one version on one device are bought for once, so they count once when licenses are
  scarce. Where the purchases would be the same, a workstation with more copies goes first.
- Whole servers come before fewer cores to buy. So a subsidiary that completes a server with a loan
  can have more cores to buy than it would alone.
- In README.md's order for scarce cores, a server with several versions lacks as many as the one
  that lacks most, and has to buy for them all. Promises and staying put outrank that order.
- A borrower whose loan is recalled is served before the others that wait.
- Other ties go by the order of the input, so the same input always gives the same report.

### Loans
- The charges as a whole aren't minimized. A purchaser may be moved onto a borrowed license, and
  charged for it, so that its own more flexible one can be lent to someone who has no other.
- Spares are handed out and lent before any held license moves. So a purchaser's new installation
  may borrow a spare, though recalling a free loan or rearranging its own licenses would have spared
  it the charge.

### Holdings
- Where a holder has more licenses than it needs, the idle ones are the locked ones that come free
  first. Among free ones it gives up loans first, then the dearest, then the newest. Those become
  spares, and aren't listed as idle.
- An idle license has no `free_on` if that would be after the year 9999. Its table says "after
  9999".
- A server's licenses from one entitlement are listed apart if they were assigned on different days.

### Reports and statements
- The shortfall is in device and core licenses with no further rights, for each version and
  territory. Licenses with user, second-device or downgrade rights may do the job with fewer.
- A subsidiary that only a holding names has a statement, even if that holding came from
  `--previous` or is dropped.
- If both the estate and a statement's name are at fault, the refusal is about the estate.
