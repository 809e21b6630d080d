to a station: 100000 trips, 0 unserved, digest -4681332346930153496
from it: 100000 trips, 0 unserved, digest -8672022266906826460
one line after another: 100000 trips, 0 unserved, digest -4650331169577733656
two lines by turns: 100000 trips, 0 unserved, digest 1681703676210607012
