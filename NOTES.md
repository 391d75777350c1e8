# Notes

## Open questions about the spec
- **Can a server "use" too few cores to cover it?** We say yes. A subsidiary with 8 core licenses and
  an uncovered 16-core server keeps them, and has to buy 8. Lending them would cover another
  server sooner, but the company would have as many cores to buy.
- **Which matters more, whole servers or fewer cores to buy?** We say whole servers. The two can
  differ when servers run several versions: scarce cores complete a small server with one version,
  though they'd have counted twice on a large one with two. So a subsidiary that completes a server
  with a loan can have more cores to buy than it would alone.
- **Is a loan charged if the borrower's server is still uncovered?** We say yes, since the lender has
  given the cores up, and the borrower's shortfall is smaller by as many.
- **May a purchaser be out of pocket so that another subsidiary is covered?** We say yes. It may be
  moved onto a borrowed license, and charged for it, so that its own more flexible one can be lent
  to someone who has no other. It's paid its own one's price, which may be less. We could instead
  charge the difference to that borrower, or leave the borrower to buy.
- **What does a loan cost?** The spec gives no price, so each entitlement states one for a license.
  All prices are in one currency.
- **Which device counts as a second one?** Any other device of the same primary user. Some contracts
  ask that it be portable, which the installation list doesn't say.

## Rules that must always hold
1. No entitlement is used more times than its count, and a license is never split.
2. No license covers another product, or a version or territory outside its rights.
3. One license covers one person, one device (or two of one person's, with second-device rights),
   or one core of one server.
4. A server counts as covered only when all its required cores are.
5. A subsidiary never lends a license that its own uncovered installation could use, directly or by
   having the subsidiary's other installations change licenses.
6. A subsidiary is charged once for each license that it borrows, at its price, and for nothing else.
7. Nobody is told to buy a license while one that would do lies spare.
8. No installation has more licenses than it requires, and nobody borrows a license that one of their
   own spares, or a cheaper spare, would replace.
9. What a subsidiary would cover alone is still covered when it shares. Unless more of its
   installations are then covered, it has no more to buy either.

## Other rules
- Names are compared exactly, so `DE` and `de` are two territories.
- People and devices are named within a subsidiary. The same name in two subsidiaries means two
  people or devices, which need a license each.
- Installations of one product on one device have to agree on its territory, user and cores, or the
  estate is refused. So is one that repeats an id, or whose cores or charges overflow 64 bits.
- An installation with `cores` takes only core licenses, and one without takes only user or device
  licenses. A server's cores may come from several entitlements.
- Installations on one device share a license, or its cores, if it has rights to all of them.
- Copies of one version on one device are bought for once, so they count once when licenses are
  scarce. Where the purchases would be the same, a workstation with more copies goes first.
- A second device also has to be within the license's versions and territories.
- A subsidiary's own spares are used before a loan, even if it takes several to replace one.
- A product's servers are rearranged for at most 2,000 rounds in each subsidiary, and as many again
  with loans. Servers with thousands of cores might have gained from more.
- The charges as a whole aren't minimized.
- When cores are scarce, the servers that lack the fewest go first, counting the version that lacks
  most. In a tie, the one with more to buy across its versions does. Other ties go by the order of
  the input, so the same input always gives the same report.
- The shortfall is in device and core licenses with no further rights, for each version and
  territory. Licenses with user, second-device or downgrade rights may do the job with fewer.
