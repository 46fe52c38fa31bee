expect [1, 2, 3, 4, 12].map(generations => forebear(:male, generations))
  == ["father", "grandfather", "great-grandfather", "2× great-grandfather", "10× great-grandfather"]

expect [0, 1, 60, 119, 120].map(sites => percent(sites)) == ["0%", "1%", "50%", "99%", "100%"]
