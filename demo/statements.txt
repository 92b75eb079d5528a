== Ashgrove: 3 head loaded, live weight 1740 ==
Carcass  Grade  Weight   Price  Share     Value  Penalties  Matched
1        R      352.50  5.1200   100%  1,804.80       0.00  A101, by tag
2        R      341.00  5.1200   100%  1,745.92       0.00  A102, by elimination
Missing: A103
Carcasses  3,550.72
Penalties      0.00
Freight     -192.89
Payout     3,357.83

== Brook End: 2 head loaded, live weight 1290 ==
Carcass  Grade  Weight   Price  Share     Value  Penalties  Matched
3        U      348.00  5.3000   100%  1,844.40      35.00  B201, by corrected tag
6        O      334.00  3.9000   100%  1,302.60       0.00  B202, by tag
Penalty on carcass 3: bruising, 35.00 in all
Carcasses  3,147.00
Penalties    -35.00
Freight     -143.00
Payout     2,969.00

== Cold Hill: 2 head loaded, live weight 1300 ==
Carcass  Grade  Weight   Price  Share     Value  Penalties  Matched
4        U      441.00  5.0500   100%  2,227.05       0.00  C301, by elimination
5        R      296.00  5.1200   100%  1,515.52       0.00  C302, by tag
Carcasses  3,742.57
Penalties      0.00
Freight     -144.11
Payout     3,598.46

== The whole load ==
Payout to Ashgrove    3,357.83
Payout to Brook End   2,969.00
Payout to Cold Hill   3,598.46
Freight                 480.00
Buyer's total        10,405.29
Check carcass 3: scan "B2O1" was accepted, though one character was misread
