expect stats_line(Tally { matched: 9, delivered: 5, waiting: 1, dropped: 3 })
  == "stats matched=9 delivered=5 waiting=1 dropped=3\n"
