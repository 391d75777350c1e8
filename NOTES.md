# Notes

## Open questions about the spec
None.

## Rules that must always hold
1. No entitlement is used more times than its count, and a license is never split.
2. No license covers another product, or a version or territory outside its rights.
3. One license covers one person, one device (or two of one person's, with second-device rights),
   or one core of one server.
4. A server counts as covered only when all its required cores are.
5. A subsidiary never lends a free license that its own uncovered installation could use. Where no
   license can be shared, that includes using it by having its other installations change licenses,
   even borrowed ones. Where one can, the search tries for the same. A locked loan stays.
6. A subsidiary is charged once for each license that it borrows, even an idle one, at its price, and
   for nothing else.
7. Nobody is told to buy a license while one that would do lies spare.
8. No installation has more licenses than it requires, and nobody borrows a license that one of their
   own spares, or a cheaper spare, would replace, unless it's locked.
9. What a subsidiary would cover alone, with the same holdings, is still covered when it shares.
   Unless more of its installations are then covered, it has no more to buy either.
10. A locked license never changes holder, and is dropped only when its count is cut. It serves its
    holder's installations before any free license does.
11. A free license leaves a holder that still needs it only to leave less to buy, to cover more
    while uncovering nothing, or to keep one of these rules. A gain that a change of second device
    would bring as well is no reason.
12. A second device is covered only while its license covers something on the holder.
13. Running the same estate and date again with its report's holdings, with the lists in any order,
    changes no holding unless more is then covered or less is left to buy.
14. A statement has all of its subsidiary's lines, just as the whole report gives them.
15. A statement lists no other subsidiary's installations, devices or people.
16. `--previous` refuses a statement or an estate, with exit code 1. Neither has all of the locks.

## Other rules
- On a rerun, rule 13 outranks rule 9. A run's new locks can change what a subsidiary would cover
  alone, so that a rerun would have to move cores between its servers for no gain. So where some of
  a product's holdings began on the estate's own date, and nothing else calls for a change, those
  moves wait for a run on a later date.
- Spares are handed out and lent, and second devices changed, before any held license moves. So a
  purchaser's new installation may borrow a spare, though recalling a free loan or rearranging its
  own licenses would have spared it the charge.
- Where a subsidiary could do equally well alone in two ways, rule 9 goes by the one that covers
  what's covered already.
- A subsidiary's locked loans count toward what it would cover alone, and its free ones don't. So
  its own cores may leave a server that also needs a free loan, for one that they complete by
  themselves. That's so even if an unchanged estate then has more to buy in its second month.
- A server can use too few cores to cover it. A subsidiary with 8 core licenses and an uncovered
  16-core server keeps them, and has to buy 8.
- Whole servers come before fewer cores to buy. So a subsidiary that completes a server with a loan
  can have more cores to buy than it would alone.
- A loan is charged even if the borrower's server is still uncovered.
- A purchaser may be out of pocket. It may be moved onto a borrowed license, and charged for it, so
  that its own more flexible one can be lent to someone who has no other.
- A loan costs its entitlement's price for each license. All prices are in one currency.
- A second device is any other device of the same primary user.
- Names are compared exactly, so `DE` and `de` are two territories.
- People and devices are named within a subsidiary. The same name in two subsidiaries means two
  people or devices, which need a license each.
- Installations of one product on one device have to agree on its territory, user and cores, or the
  estate is refused. So is one that repeats an id, or whose cores or charges overflow 64 bits.
- An installation with `cores` takes only core licenses, and one without takes only user or device
  licenses. A server's cores may come from several entitlements.
- Installations on one device share a license, or its cores, if it has rights to all of them.
- Copies of one version on one device are bought for once, so they count once when licenses are
  scarce. Where the purchases would be the same, a workstation with more copies goes first.
- A second device also has to be within the license's versions and territories.
- A subsidiary's own spares are used before a loan, even if it takes several to replace one.
- A product's servers are rearranged for at most 2,000 rounds in each subsidiary, and as many again
  with loans. Servers with thousands of cores might have gained from more.
- Where licenses are shared, the gap from the best answer may grow with the estate.
- The charges as a whole aren't minimized.
- When cores are scarce, the servers that lack the fewest go first, counting the version that lacks
  most. In a tie, the one with more to buy across its versions does, even for a version that nobody
  owns. Other ties go by the order of the input, so the same input always gives the same report.
  Rules 9 and 11 outrank all of this order.
- The shortfall is in device and core licenses with no further rights, for each version and
  territory. Licenses with user, second-device or downgrade rights may do the job with fewer.
- A loan isn't recalled just to free one that its owner borrows if several installations share it.
  Nor is a held one, if its borrower shares any of that product's licenses.
- A borrower whose loan is recalled is served before the others that wait.
- An empty list of `holdings` is the same as none. An estate is refused if the licenses held of one
  entitlement overflow 64 bits.
- Where a holder has more locked licenses than it needs, the idle ones are those that come free
  first. Among free ones it gives up loans first, then the dearest, then the newest.
- A held license that's neither locked nor needed becomes a spare, and isn't listed as idle.
- An idle license has no `free_on` if that would be after the year 9999.
- A server's licenses from one entitlement are listed apart if they were assigned on different days.
- `--previous` takes a file for an estate if it has `entitlements` and no `shortfall`. A report that
  has been cut down to its `holdings` is accepted.
- A subsidiary that only a holding names has a statement, even if that holding came from
  `--previous` or is dropped.
- If both the estate and a statement's name are at fault, the refusal is about the estate.
