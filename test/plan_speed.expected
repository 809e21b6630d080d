to_a_station, closing together: 49875 shared, 250 alone, digest 558850649942904572
to_a_station, closing within an hour: 49875 shared, 250 alone, digest 558850649942904572
to_a_station, never closing: 49875 shared, 250 alone, digest 558850649942904572
to_a_station, opening together: 49875 shared, 250 alone, digest -165929299024740612
to_a_station, closing each midnight: 49869 shared, 262 alone, digest 1242193736618995782
to_a_station, lasting a day: 49872 shared, 256 alone, digest 6455333258735319866
to_a_station, with a few in a hurry: 49873 shared, 254 alone, digest 3033281885744595851
along_a_road, closing together: 50000 shared, 0 alone, digest 6221703229774743248
along_a_road, closing within an hour: 50000 shared, 0 alone, digest 6221703229774743248
along_a_road, never closing: 50000 shared, 0 alone, digest 6221703229774743248
along_a_road, opening together: 50000 shared, 0 alone, digest 4488432533669165776
along_a_road, closing each midnight: 49967 shared, 66 alone, digest 538174825185889443
along_a_road, lasting a day: 49995 shared, 10 alone, digest -2751156721105163415
along_a_road, with a few in a hurry: 49993 shared, 14 alone, digest -5419438065208416062
