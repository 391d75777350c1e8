Covered: 5 of 6 installations

Installations
installation  status      licenses
cad-1         covered     1 of cad-europe (#1)
cad-2         covered     1 of cad-europe (#2)
cad-3         covered     1 of cad-europe (#2)
cad-4         covered     1 of cad-global (#3)
db-1          covered     8 of db-berlin (#4)
db-2          short by 4  12 of db-berlin (#5)

Entitlements
entitlement  count  used  spare
cad-global       1     1      0
cad-europe       2     2      0
db-berlin       20    20      0

Charges
borrower  lender  entitlement  licenses    amount
Austin    Berlin  cad-global          1    900.00
Austin    Berlin  db-berlin          12  1,446.00
Berlin    Paris   cad-europe          1    750.00

Shortfall
subsidiary  product  version  territory  metric  to buy
Austin      DB       19       US         core         4
