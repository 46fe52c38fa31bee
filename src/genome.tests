fn thousand_shuffles() -> List<Shuffle> {
  var rng = random.new(1)
  List.filled_by(1000, _ => shuffle(edit rng))
}

test "each site is as likely to come from one grandparent as from the other" {
  shuffles = thousand_shuffles()
  for site in 0..site_count {
    expect 440 < shuffles.count(sides => sides[site] is :mother) < 560
  }
}

test "chromosomes are dealt independently, and neighbors on one mostly stay together" {
  shuffles = thousand_shuffles()
  for site in 1..site_count {
    switches = shuffles.count(sides => sides[site] != sides[site - 1])
    if site is 25 | 45 { expect 440 < switches < 560 } else { expect 15 < switches < 60 }
  }
}
