ordinary: 52749 trips, 9860 split, 14442 unserved, digest -8525473466037864801
quiet: 56954 trips, 0 split, 0 unserved, digest 2944574596929193573
overloaded: 21904 trips, 29609 split, 66549 unserved, digest 4530240504504128970
rush: 4901 trips, 42428 split, 93004 unserved, digest 7522632928069930785
shifts: 35776 trips, 22626 split, 43852 unserved, digest 7549679208885119270
depot: 56936 trips, 25 split, 32 unserved, digest 8804862969920363669
airport: 55047 trips, 0 split, 0 unserved, digest 305266424828034469
small-cars: 83278 trips, 43046 split, 16722 unserved, digest -4443707084868061703
region: 94300 trips, 15 split, 278 unserved, digest 2790688349415542514
patient: 58645 trips, 6053 split, 2942 unserved, digest -6210411139539112099
some-patient: 49812 trips, 6418 split, 13441 unserved, digest 6114433733888226356
patient-small-cars: 79523 trips, 44751 split, 20477 unserved, digest 8646889963579256079
any-time: 53238 trips, 1659 split, 3631 unserved, digest 4231428221867091121
parcels: 77778 trips, 0 split, 0 unserved, digest -2252061070109544573
