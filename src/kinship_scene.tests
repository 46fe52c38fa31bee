import ./invent
import ./model

test "gray, gold and stars are where the model puts them" (
  seed: Int,
  first: Seat,
  depth: Depth,
  cursor: Seat,
) {
  history = invent.village(seed)
  second = (first + 1) % 36
  shown = build(history, first, second, depth, cursor)
  today = model.copy_down(history, depth, 0)
  tree = model.tree_row(history, 0, first, depth) + model.tree_row(history, 0, second, depth)
  meetings = kinship.shared_stretches(history, first, second).map(stretch => stretch.meeting)
  for seat, card in shown.cards {
    var has_piece = false
    for side in Side.all {
      for site in 0..site_count {
        holders = [first, second].count(villager => {
          Side.all.any(own => today[villager].on(own)[site] == Strand { seat, side })
        })

        expect (card.paint.at(side, site) is not none) == (holders > 0)
        expect (card.paint.at(side, site) == :met) == (holders == 2)
        if holders > 0 { has_piece = true }
      }
    }

    expect (card.standing is :colored) == has_piece
    expect (card.standing is :gray) == (tree.has(seat) and not has_piece)
    expect card.is_starred == meetings.any(each => each.depth == depth and each.strand.seat == seat)
  }

  expect shown.strips.any(strip => strip.bands.any(band => band.is_selected))
    == shown.cards[cursor].is_starred
}

test "a strip is bright where it's shared, and gold where it has met" (
  seed: Int,
  second: Seat,
  depth: Depth,
) {
  history = invent.village(seed)
  first = (second + 7) % 36
  strips = build(history, first, second, depth, 0).strips
  (now, ever) = (model.copy_down(history, depth, 0), model.copy_down(history, 12, 0))
  for line, strip in strips {
    (partner, side) = (Partner.all[line / 2], Side.all[line % 2])
    (own, other) = if partner is :first { (first, second) } else { (second, first) }
    for site in 0..site_count {
      has_met = Side.all.any(theirs => now[other].on(theirs)[site] == now[own].on(side)[site])
      is_shared = Side.all.any(theirs => ever[other].on(theirs)[site] == ever[own].on(side)[site])
      ink: Ink = if has_met {
        :met
      } else if is_shared {
        :shared(partner)
      } else {
        :unshared(partner)
      }

      covering = strip.bands.filter(band => band.start <= site < band.end)
      expect covering.size == 1 and covering[0].ink == ink
    }
  }
}

// Two villagers as the model sees them. `labels` has both, for each generation that's labeled.
type Villagers { history: Village, seats: [Seat; 2], labels: List<List<model.Labels>> }

fn Villagers.new(seed: Int, first: Seat, second: Seat) -> Villagers {
  history = invent.village(seed)
  labels = List.filled_by(13, depth => {
    today = model.copy_down(history, depth, 0)
    [today[first], today[second]].list()
  })

  Villagers { history, seats: [first, second], labels }
}

fn Villagers.name(self, who: Int) -> Text { @history.people[0][@seats[who]].name }

fn Villagers.scene(self, depth: Depth, cursor: Seat) -> Scene {
  build(@history, @seats[0], @seats[1], depth, cursor)
}

// Where a site of one's `own` set meets the other's set `theirs`.
fn Villagers.meeting(self, who: Int, own: Side, theirs: Side, site: Site) -> Meeting? {
  depth = try @labels.find_where(both => both[who].on(own)[site] == both[1 - who].on(theirs)[site])
  Meeting { depth, strand: @labels[depth][who].on(own)[site] }
}

// The meeting of each shared stretch.
fn Villagers.meetings(self) -> List<Meeting> {
  var found = List<Meeting>()
  for own in Side.all {
    for theirs in Side.all {
      for site in 0..60 {
        here = @meeting(0, own, theirs, site) else continue
        if site is 0 | 25 | 45 or @meeting(0, own, theirs, site - 1) != here { found.push(here) }
      }
    }
  }

  found
}

fn Villagers.expect_strips(self, depth: Depth, cursor: Seat) {
  shown = @scene(depth, cursor)
  expect shown.strips.map(strip => strip.title) == [@name(0), "", @name(1), ""]
  for line, strip in shown.strips {
    (who, own) = (line / 2, Side.all[line % 2])
    for band in strip.bands {
      for site in band.start..band.end {
        // The band is on its carrier's card too, in the same ink.
        carrier = @labels[depth][who].on(own)[site]
        expect shown.cards[carrier.seat].paint.at(carrier.side, site) == band.ink

        meetings = Side.all.filter_map(theirs => @meeting(who, own, theirs, site))
        pointed = meetings.first_where(each => each.depth == depth and each.strand.seat == cursor)
        expect band.is_selected == (pointed is not none)
        expect band.label == match pointed else meetings.min_by(each => each.depth) {
          none => ""
          some(ahead) if ahead.depth > depth => "{2000 - 25 * ahead.depth}"
          some(here) if here.depth == depth => @history.people[depth][here.strand.seat].name
          some(met) => "{2000 - 25 * met.depth} {@history.people[met.depth][met.strand.seat].name}"
        }
      }
    }
  }
}

fn Villagers.expect_sentences(self, depth: Depth, cursor: Seat) {
  shown = @scene(depth, cursor)
  meetings = @meetings()
  both = "{@name(0)} and {@name(1)}"
  if depth == 0 {
    count = meetings.size.with_noun("stretch", "stretches")
    expect shown.summary[0] == "{both} share {count} of chromosome."
    return
  }

  trees = @seats.map(seat => Set.of(model.tree_row(@history, 0, seat, depth)))
  common = trees[0].intersection(trees[1]).size.with_noun("ancestor", "ancestors")
  expect shown.summary[0] == "{words.generations(depth)} back, {both} have {common} in common."
  here = meetings.count(each => each.depth == depth)
  passed = meetings.count(each => each.depth < depth)
  ahead = meetings.count(each => each.depth > depth)
  expect shown.summary[1]
    == "Shared stretches: {here} meeting here ★, {passed} already met, {ahead} still to meet."

  person = @history.people[depth][cursor]
  (them, theirs) = if person.sex is :female { ("her", "hers") } else { ("him", "his") }
  whose = match (trees[0].has(cursor), trees[1].has(cursor)) {
    (true, true) => "both {both}"
    (true, false) => "{@name(0)} alone"
    (false, true) => "{@name(1)} alone"
    (false, false) => {
      expect shown.detail[0] == words.introduction(@history, depth, cursor)
      expect shown.detail[1] == "Neither villager is descended from {them}."
      return
    }
  }

  relation = words.forebear(person.sex, depth)
  expect shown.detail[0] == "{person.name}, born in {2000 - 25 * depth}, is {relation} to {whose}."
  in_them = meetings.count(each => each.depth == depth and each.strand.seat == cursor)
  carries = @labels[depth].map(labels => labels.sites_from(cursor) > 0)
  expect shown.detail[1] == match (in_them, carries[0], carries[1]) {
    (0, false, false) => "Neither of them carries anything of {theirs}."
    (0, true, false) => "Only {@name(0)} carries anything of {theirs}."
    (0, false, true) => "Only {@name(1)} carries anything of {theirs}."
    (0, true, true) => "Both carry something of {theirs}, but no new stretch meets here."
    (1, _, _) => "1 shared stretch meets in {them}."
    else => "{in_them} shared stretches meet in {them}."
  }
}

test "the labels and the sentences name the model's meetings" (
  seed: Int,
  first: Seat,
  other: Seat,
  depth: Depth,
  cursor: Seat,
) {
  villagers = Villagers.new(seed, first, if other == first { (first + 1) % 36 } else { other })
  villagers.expect_strips(depth, cursor)
  villagers.expect_sentences(depth, cursor)
}

fn Villagers.expect_every_scene(self) {
  for depth in 0..=12 {
    for cursor in 0..36 {
      @expect_strips(depth, cursor)
      @expect_sentences(depth, cursor)
    }
  }
}

// A few random pairs could miss the odd cases, so these two tests make sure that they have them.
test "every scene of two siblings is right" {
  villagers = Villagers.new(1, 0, 1)
  villagers.expect_every_scene()

  // A site meets both of the other's sets, in different generations.
  expect List.filled_by(60, site => Site(site)).any(site => {
    meetings = Side.all.filter_map(theirs => villagers.meeting(0, :mother, theirs, site))
    meetings.size == 2 and meetings[0].depth != meetings[1].depth
  })

  // An ancestor left a single site to just one of them.
  expect villagers.labels.any(both => {
    List.filled_by(36, seat => both[0].sites_from(seat) + both[1].sites_from(seat)).has(1)
  })
}

test "every scene of two villagers with different parents is right" {
  villagers = Villagers.new(1, 0, 20)
  villagers.expect_every_scene()
  expect villagers.history.births[0][0].mother.parent
    != villagers.history.births[0][20].mother.parent
}
