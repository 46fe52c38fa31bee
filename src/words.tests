expect [1, 2, 3, 4, 12].map(generations => forebear(:male, generations)) == [
  "father",
  "grandfather",
  "great-grandfather",
  "2nd great-grandfather",
  "10th great-grandfather",
]

expect [0, 1, 60, 119, 120].map(sites => percent(sites)) == ["0%", "1%", "50%", "99%", "100%"]
