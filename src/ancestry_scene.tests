import ./invent
import ./model

test "the cards are colored, gray and blank as the model says" (
  seed: Int,
  villager: Seat,
  depth: Depth,
) {
  history = invent.village(seed)
  labels = model.copy_down(history, depth, 0)[villager]
  row = model.tree_row(history, 0, villager, depth)
  for seat, card in build(history, villager, depth, 0).cards {
    has_piece = (labels.mother + labels.father).any(label => label.seat == seat)
    other: scene.Standing = if depth == 0 { :candidate } else { :outsider }
    expect card.standing == if has_piece { :colored } else if row.has(seat) { :gray } else { other }
    expect card.lines == row.count(each => each == seat)
    for side in Side.all {
      strand = village.Strand { seat, side }
      for site in 0..60 {
        if card.paint.at(side, site) is some(ink) {
          expect Side.all.any(own => ink == :rainbow(own) and labels.on(own)[site] == strand)
        } else {
          expect labels.mother[site] != strand and labels.father[site] != strand
        }
      }
    }
  }
}

test "each site is in one band, which names its carrier" (
  seed: Int,
  villager: Seat,
  depth: Depth,
  cursor: Seat,
) {
  history = invent.village(seed)
  labels = model.copy_down(history, depth, 0)[villager]
  strips = build(history, villager, depth, cursor).strips
  for side in Side.all {
    for site, label in labels.on(side) {
      covering = strips[Int(side)].bands.filter(band => band.start <= site < band.end)
      expect covering.size == 1 and covering[0].ink == :rainbow(side)
      if depth > 0 {
        expect covering[0].label == history.person(depth, label.seat).name
      }

      expect covering[0].is_selected == (depth > 0 and label.seat == cursor)
    }
  }
}

fn count_pieces(labels: [village.Strand]) -> Int {
  List
    .filled_by(60, site => site is 0 | 25 | 45 or labels[site] != labels[site - 1])
    .count(is_start => is_start)
}

fn expect_summary(history: Village, villager: Seat, depth: Depth) {
  labels = model.copy_down(history, depth, 0)[villager]
  row = model.tree_row(history, 0, villager, depth)
  people = Set.of(row)
  gray = people.count(seat => labels.sites_from(seat) == 0)
  name = history.people[0][villager].name
  ago = if depth == 1 { "1 generation back" } else { "{depth} generations back" }
  pieces = count_pieces(labels.mother) + count_pieces(labels.father)

  summary = build(history, villager, depth, 0).summary
  expect summary[0]
    == if people.size == row.size {
      "{ago}, {name} has {people.size} ancestors."
    } else {
      "{ago}, {row.size.with_commas()} lines of descent lead to just {people.size} ancestors."
    }

  expect summary[1]
    == "{name}'s chromosomes are in {pieces} pieces, "
      + if gray == 0 {
        "and each ancestor has some."
      } else {
        "among {(people.size - gray).with_noun("ancestor", "ancestors")}. {gray} left no trace."
      }
}

fn expect_detail(history: Village, villager: Seat, depth: Depth, cursor: Seat) {
  sites = model.copy_down(history, depth, 0)[villager].sites_from(cursor)
  lines = model.tree_row(history, 0, villager, depth).count(seat => seat == cursor)
  (name, person) = (history.people[0][villager].name, history.people[depth][cursor])
  (them, theirs) = if person.sex is :female { ("her", "hers") } else { ("him", "his") }

  detail = build(history, villager, depth, cursor).detail
  if lines == 0 {
    expect detail[0] == words.introduction(history, depth, cursor)
    expect detail[1] == "{name} isn't descended from {them}."
    return
  }

  along = if lines == 1 { "" } else { " along {lines.with_commas()} lines" }
  relation = "{words.forebear(person.sex, depth)}{along}"
  expect detail[0] == "{person.name}, born in {2000 - 25 * depth}, is {name}'s {relation}."
  expect detail[1]
    == if sites == 0 {
      "{name} wouldn't exist without {them}, yet carries nothing of {theirs}."
    } else {
      "{model.percent(sites)} of {name}'s chromosomes came through {them}."
    }
}

test "the sentences give the model's numbers" (seed: Int, villager: Seat, cursor: Seat) {
  history = invent.village(seed)
  for depth in 1..=12 {
    expect_summary(history, villager, depth)
    expect_detail(history, villager, depth, cursor)
  }
}

// A few random villages could miss these cases, so this makes sure that it has met each.
test "an ancestor who left just a site or two has still left a trace" {
  history = invent.village(1)
  var shares = Set<Int>()
  for depth in 1..=12 {
    expect_summary(history, 0, depth)
    labels = model.copy_down(history, depth, 0)[0]
    for ancestor in Set.of(model.tree_row(history, 0, 0, depth)) {
      expect_detail(history, 0, depth, ancestor)
      shares.add(labels.sites_from(ancestor))
    }
  }

  expect shares.has(0) and shares.has(1) and shares.has(2)
}

test "the summary says that the pieces are among ancestors" {
  expect build(invent.village(2), 0, 5, 0).summary[1]
    == "Marco's chromosomes are in 30 pieces, among 14 ancestors. 8 left no trace."
}
