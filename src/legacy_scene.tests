import ./ancestry_scene
import ./invent
import ./model

test "descendants and strips show what the model copies down" (
  seed: Int,
  founder: Seat,
  depth: Depth,
  cursor: Seat,
) {
  history = invent.village(seed)
  shown = build(history, founder, depth, cursor)
  people = model.copy_down(history, 12, depth)
  for seat, card in shown.cards {
    has_piece = (people[seat].mother + people[seat].father).any(label => label.seat == founder)
    is_descendant = model.tree_row(history, depth, seat, 12).has(founder)
    expect (card.standing is :colored) == has_piece
    expect (card.standing is :gray) == (is_descendant and not has_piece)
    expect card.lines == model.tree_row(history, depth, seat, 12).count(each => each == founder)
    for side in Side.all {
      for site, label in people[seat].on(side) {
        ink: scene.Ink? = if label.seat == founder { :rainbow(label.side) } else { none }
        expect card.paint.at(side, site) == ink
      }
    }
  }

  for side in Side.all {
    original = Strand { seat: founder, side }
    for site in 0..site_count {
      holds =
        people.map(person => person.mother[site] == original or person.father[site] == original)
      covering = shown.strips[Int(side)].bands.filter(band => band.start <= site < band.end)
      expect covering.size == 1 and (covering[0].ink is not none) == holds.has(true)
      if holds.has(true) { expect covering[0].ink == :rainbow(side) }
      expect covering[0].is_selected == (holds[cursor] and depth < 12)
    }
  }
}

test "a founder and a villager say the same of each other" (
  seed: Int,
  villager: Seat,
  founder: Seat,
) {
  history = invent.village(seed)
  looking_back = ancestry_scene.build(history, villager, 12, 0).cards[founder]
  looking_forward = build(history, founder, 0, 0).cards[villager]
  expect looking_back.standing == looking_forward.standing
  expect looking_back.lines == looking_forward.lines
}

// How many of a founder's 120 sites these people still have between them.
fn count_surviving(people: [model.Labels], founder: Seat) -> Int {
  var found = Set<(Side, Int)>()
  for person in people {
    for side in Side.all {
      for site, label in person.on(side) {
        if label.seat == founder { found.add((label.side, site)) }
      }
    }
  }

  found.size
}

// Checks the sentences, and returns how many sites survive.
fn expect_sentences(history: Village, founder: Seat, depth: Depth, cursor: Seat) -> Int {
  people = model.copy_down(history, 12, depth)
  lines = List.filled_by(36, seat => {
    model.tree_row(history, depth, seat, 12).count(each => each == founder)
  })

  shown = build(history, founder, depth, cursor)
  (name, person) = (history.people[12][founder].name, history.people[depth][cursor])
  sites = people[cursor].sites_from(founder)
  if lines[cursor] == 0 {
    expect shown.detail[0] == words.introduction(history, depth, cursor)
    expect shown.detail[1] == "{person.name} isn't descended from the founder {name}."
  } else {
    along = if lines[cursor] == 1 { "" } else { " along {lines[cursor].with_commas()} lines" }
    relation = "{words.offspring(person.sex, 12 - depth)}{along}"
    expect shown.detail[0] == "{person.name}, born in {2000 - 25 * depth}, is {name}'s {relation}."
    expect shown.detail[1]
      == if sites == 0 {
        "{person.name} carries nothing of {name}'s."
      } else {
        "{model.percent(sites)} of {person.name}'s chromosomes came from {name}."
      }
  }

  later = "{words.generations(12 - depth)} on"
  descendants = lines.count(count => count > 0)
  if descendants == 0 {
    expect shown.summary[0] == "{later}, {name} has no descendants."
    expect shown.summary[1] == "The line has ended, and every piece has vanished."
    return 0
  }

  family = descendants.with_noun("descendant", "descendants")
  carriers = match people.count(each => each.sites_from(founder) > 0) {
    0 => "none carries"
    1 => "1 carries"
    count => "{count} carry"
  }

  expect shown.summary[0] == "{later}, {name} has {family}, and {carriers} a piece."
  surviving = count_surviving(people, founder)
  expect shown.summary[1] == match surviving {
    0 => "The family goes on, but every piece of {name} has vanished for good."
    120 => "Nothing has vanished yet."
    else => "{model.percent(surviving)} of {name}'s chromosomes can still be found. The rest is gone for good."
  }

  surviving
}

test "the sentences give the model's numbers, and what survives never grows" (
  seed: Int,
  founder: Seat,
  cursor: Seat,
) {
  history = invent.village(seed)
  var before = 120
  for depth in reverse 0..12 {
    surviving = expect_sentences(history, founder, depth, cursor)
    expect surviving <= before
    before = surviving
  }
}

// Few villages have the cases below, so this makes one in which founder 0 has just two children.
// They're in seats 0 and 1, and get these shuffles of the founder's sets.
fn village_with_children(first: genome.Shuffle, second: genome.Shuffle) -> Village {
  var history = invent.village(1)
  for seat in 0..36 {
    history.births[11][seat].mother.parent = if seat < 2 { 0 } else { 1 }
    history.births[11][seat].father.parent = 2
  }

  history.births[11][0].mother.shuffle = first
  history.births[11][1].mother.shuffle = second
  history
}

test "nothing has vanished only if every site survives, whoever is at the cursor" {
  var second: genome.Shuffle = [:father; 60]
  lost = each(0, 1, 60)
  for site in 0..lost { second[site] = :mother }
  history = village_with_children([:mother; 60], second)
  expect expect_sentences(history, 0, 11, cursor: each(0, 1, 2)) == 120 - lost
}

test "a single site is still a piece" {
  var history = village_with_children([:mother; 60], [:mother; 60])
  for seat in 0..36 {
    history.births[10][seat].mother.parent = if seat == 0 { 0 } else { 2 }
    history.births[10][seat].father.parent = 3
  }

  var passed_down: genome.Shuffle = [:father; 60]
  kept = each(0, 1, 2)
  for site in 0..kept { passed_down[site] = :mother }
  history.births[10][0].mother.shuffle = passed_down
  expect expect_sentences(history, 0, 10, cursor: each(0, 1)) == kept
}

test "a family with nothing left is told that none carries a piece" {
  var history = village_with_children([:mother; 60], [:mother; 60])
  for seat in 0..36 {
    history.births[10][seat].mother = village.Inheritance { parent: 0, shuffle: [:father; 60] }
    history.births[10][seat].father.parent = 3
  }

  expect build(history, 0, 10, 0).summary[0].ends_with("36 descendants, and none carries a piece.")
}
