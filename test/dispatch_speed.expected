to a station: 100000 trips, 0 unserved, digest -4681332346930153496
from it: 100000 trips, 0 unserved, digest -8672022266906826460
one line after another: 100000 trips, 0 unserved, digest -4650331169577733656
two lines by turns: 100000 trips, 0 unserved, digest 1681703676210607012
day 0: 100000 trips, 0 unserved, digest -4605006158003080511
day 1: 100000 trips, 0 unserved, digest -4086848617685727963
day 2: 100000 trips, 0 unserved, digest 8189709938406072461
day 3: 100000 trips, 0 unserved, digest 3955569575412500014
day 4: 100000 trips, 0 unserved, digest 1117620881471271156
day 5: 100000 trips, 0 unserved, digest 6339431095750319321
day 6: 100000 trips, 0 unserved, digest 2611841742026523187
day 7: 100000 trips, 0 unserved, digest 7041944916193817027
day 8: 100000 trips, 0 unserved, digest 7177231655270380633
day 9: 100000 trips, 0 unserved, digest 428794653982673425
day 10: 100000 trips, 0 unserved, digest 8887419360320122809
day 11: 100000 trips, 0 unserved, digest -8104518114191471651
