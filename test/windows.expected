to_a_station, closing together: 49875 shared, 250 alone, digest 558850649942904572
along_a_road, closing together: 50000 shared, 0 alone, digest 6221703229774743248
