// The scenes of a walk back with two villagers, whose shared stretches meet along the way.
import ./ancestry { Ancestor, has_inherited, is_ancestor }
import ./ancestry_scene
import ./genome { Side, Site, site_count }
import ./kinship {
  Meeting, Stretch, covers, ends_in, ever_meet, have_met, is_meeting_place, meet_in,
  meets_either_in,
}
import ./pieces
import ./scene { Band, Card, Ink, Partner, Scene, Strip }
import ./village { BySeat, Depth, Seat, Strand, Village, birth_year, founding_depth }
import ./words

// What all the parts of one scene are made from.
type Walk {
  history: read Village,
  villagers: [Seat; 2],
  depth: Depth,
  cursor: Seat,
  stretches: List<Stretch>,
  ancestors: [List<Ancestor>; 2],
}
  claim kinship.cover_what_meets(@history, @villagers[0], @villagers[1], @stretches)
  claim kinship.name_their_meetings(@history, @villagers[0], @villagers[1], @stretches)

// The scene before the first of the two has been picked.
pub fn first_pick(history: Village, cursor: Seat) -> Scene {
  Scene {
    ..ancestry_scene.build(history, cursor, 0, cursor),
    summary: [
      "What do two people from {history.name} share, and from whom did they get it?",
      "Pick the first with the arrow keys, then press Space.",
    ],
  }
}

pub fn build(history: Village, first: Seat, second: Seat, depth: Depth, cursor: Seat) -> Scene {
  // An ancestor of either is gray when neither has a piece of theirs, and nobody else is.
  claim every seat: Seat {
    (result.cards[seat].standing is :colored)
      == (has_inherited(history, first, depth, seat) or has_inherited(history, second, depth, seat))
  }

  claim every seat: Seat {
    (result.cards[seat].standing is :gray)
      == ((is_ancestor(history, first, depth, seat) or is_ancestor(history, second, depth, seat))
        and not has_inherited(history, first, depth, seat)
        and not has_inherited(history, second, depth, seat))
  }

  // The stars are on those in whom a site meets.
  claim every seat: Seat {
    result.cards[seat].is_starred == is_meeting_place(history, first, second, depth, seat)
  }

  // The first villager's two strips come before the second's.
  claim result.strips.size == 4
  claim every side: Side {
    is_true_strip(history, Strand { seat: first, side }, second, depth, result.strips[Int(side)])
      and is_true_strip(
        history,
        Strand { seat: second, side },
        first,
        depth,
        result.strips[2 + Int(side)],
      )
  }

  claim every side: Side {
    selects_meetings(
      history,
      Strand { seat: first, side },
      second,
      depth,
      cursor,
      result.strips[Int(side)],
    )
      and selects_meetings(
        history,
        Strand { seat: second, side },
        first,
        depth,
        cursor,
        result.strips[2 + Int(side)],
      )
  }

  proof ancestry.givers_are_ancestors(history, first, depth)
  proof ancestry.givers_are_ancestors(history, second, depth)
  walk = Walk {
    history,
    villagers: [first, second],
    depth,
    cursor,
    stretches: kinship.shared_stretches(history, first, second),
    ancestors: [
      ancestry.ancestors(history, first, depth),
      ancestry.ancestors(history, second, depth),
    ],
  }

  prove every seat: Seat {
    ends_in(walk.stretches, depth, seat) == is_meeting_place(history, first, second, depth, seat)
  } by {
    kinship.stretches_end_in_meeting_places(history, first, second, walk.stretches, depth, seat)
  }

  Scene {
    caption: if depth == 0 {
      "Two sets of chromosomes each. The bright stretches are shared."
    } else {
      "A shared stretch turns gold once it has met in one ancestor."
    },
    strips: Partner.all.flat_map(partner => Side.all.map(side => walk.strip(partner, side))),
    summary: if depth == 0 { walk.invitation() } else { walk.summary() },
    detail: walk.detail(),
    cards: walk.cards(),
  }
}

// Each site of the strand `own` is in one band, which says truly whether it's shared with `other`.
spec fn is_true_strip(
  history: Village,
  own: Strand,
  other: Seat,
  depth: Depth,
  strip: Strip,
) -> Bool {
  (every site: Site {
    strip.bands.count(band => band.start <= site < band.end) == 1
  })
    and every band in strip.bands {
      every site: Site {
        if band.start <= site < band.end { is_true_band(history, own, other, depth, site, band) }
      }
    }
}

// A site is gold once it has met, and then names an ancestor in whom it did. Until then it's bright
// if it will meet, and dull if it never does.
spec fn is_true_band(
  history: Village,
  own: Strand,
  other: Seat,
  depth: Depth,
  site: Site,
  band: Band,
) -> Bool {
  match band.ink {
    some(:met) => any place: Meeting {
      place.depth <= depth
        and meets_either(history, own, other, site, place)
        and identifies(history, depth, band.label, place)
    }
    some(:shared(_)) => is_apart(history, own, other, site, depth)
      and not is_apart(history, own, other, site, founding_depth)
    some(:unshared(_)) => is_apart(history, own, other, site, founding_depth)
    else => false
  }
}

// The selected bands are those that meet in the person at the cursor.
spec fn selects_meetings(
  history: Village,
  own: Strand,
  other: Seat,
  depth: Depth,
  cursor: Seat,
  strip: Strip,
) -> Bool {
  every band in strip.bands {
    every site: Site {
      if band.start <= site < band.end {
        band.is_selected == meets_either_in(history, own, other, site, depth, cursor)
      }
    }
  }
}

// A name alone means someone in the generation on show. Anyone else needs their year of birth too.
spec fn identifies(history: Village, depth: Depth, label: Str, place: Meeting) -> Bool {
  name = history.people[place.depth][place.strand.seat].name
  (place.depth == depth and label == name) or label == "{birth_year(place.depth)} {name}"
}

spec fn meets_either(
  history: Village,
  own: Strand,
  other: Seat,
  site: Site,
  place: Meeting,
) -> Bool {
  meet_in(history, own, Strand { seat: other, side: :mother }, site, place)
    or meet_in(history, own, Strand { seat: other, side: :father }, site, place)
}

// As far back as `depth`, this site has met neither of the other villager's sets.
spec fn is_apart(history: Village, own: Strand, other: Seat, site: Site, depth: Depth) -> Bool {
  every later in 0..=depth {
    not have_met(history, own, Strand { seat: other, side: :mother }, site, later)
      and not have_met(history, own, Strand { seat: other, side: :father }, site, later)
  }
}

// A strip may show any true meeting of a site, but not a future one if the site has already met.
spec fn Walk.may_show(self, partner: Partner, side: Side, site: Site, meeting: Meeting?) -> Bool {
  (own, other) = (@strand(partner, side), @other(partner))
  found = meeting else return is_apart(@history, own, other, site, founding_depth)
  meets_either(@history, own, other, site, found)
    and (found.depth <= @depth or is_apart(@history, own, other, site, @depth))
}

fn Walk.villager(self, partner: Partner) -> Seat { @villagers[Int(partner)] }

// The villager with whom this partner is being compared.
spec fn Walk.other(self, partner: Partner) -> Seat { @villagers[1 - Int(partner)] }

fn Walk.strand(self, partner: Partner, side: Side) -> Strand {
  Strand { seat: @villager(partner), side }
}

fn Walk.name(self, partner: Partner) -> Str { @history.person(0, @villager(partner)).name }

fn Walk.both_names(self) -> Text { "{@name(:first)} and {@name(:second)}" }

fn Walk.ancestor(self, partner: Partner, seat: Seat) -> Ancestor? {
  @ancestors[Int(partner)].first_where(ancestor => ancestor.seat == seat)
}

fn Walk.is_at_cursor(self, meeting: Meeting) -> Bool {
  meeting.depth == @depth and meeting.strand.seat == @cursor
}

// A site may be shared with both of the other villager's sets. This prefers the meeting that the
// visitor is pointing at, and then the one that they reach first.
fn Walk.meeting_at(self, partner: Partner, side: Side, site: Site) -> Meeting? {
  claim @may_show(partner, side, site, result)
  claim (result is some(meeting) and @is_at_cursor(meeting))
    == meets_either_in(@history, @strand(partner, side), @other(partner), site, @depth, @cursor)

  proof @no_meeting_is_missing(partner, side, site)
  meetings = @stretches.filter_map(stretch => {
    if includes(stretch, partner, side, site) { stretch.meeting } else { none }
  })

  meetings.min_by(meeting => (not @is_at_cursor(meeting), meeting.depth))
}

// Whether a stretch has this site of one of this partner's sets.
fn includes(stretch: Stretch, partner: Partner, side: Side, site: Site) -> Bool {
  own_side = if partner is :first { stretch.first } else { stretch.second }
  own_side == side and stretch.start <= site < stretch.end
}

proof fn Walk.no_meeting_is_missing(self, partner: Partner, side: Side, site: Site) {
  spec own = @strand(partner, side)
  spec other = @other(partner)

  // If the site has met by some generation, it's in a stretch that has.
  claim every theirs: Side, depth: Depth {
    if have_met(@history, own, Strand { seat: other, side: theirs }, site, depth) {
      any stretch in @stretches {
        includes(stretch, partner, side, site) and stretch.meeting.depth <= depth
      }
    }
  } by {
    spec (of_first, of_second) = if partner is :first { (side, theirs) } else { (theirs, side) }
    prove @stretches.count(stretch => covers(stretch, of_first, of_second, site)) == 1
  }

  // If it meets in the person at the cursor, it's in a stretch that does.
  claim every theirs: Side {
    if kinship.meets_in_person(
      @history,
      own,
      Strand { seat: other, side: theirs },
      site,
      @depth,
      @cursor,
    ) {
      any stretch in @stretches {
        includes(stretch, partner, side, site) and @is_at_cursor(stretch.meeting)
      }
    }
  } by {
    spec (of_first, of_second) = if partner is :first { (side, theirs) } else { (theirs, side) }
    prove @stretches.count(stretch => covers(stretch, of_first, of_second, site)) == 1
  }
}

fn Walk.ink(self, partner: Partner, meeting: Meeting?) -> Ink {
  found = meeting else return :unshared(partner)
  if found.depth <= @depth { :met } else { :shared(partner) }
}

// Names recur, so a name stands alone only if its owner's card is on show. The year comes first
// because that's what a narrow band keeps.
fn Walk.label(self, meeting: Meeting?) -> Text {
  found = meeting else return ""
  year = birth_year(found.depth)
  if found.depth > @depth { return "{year}" }
  name = @history.person(found.depth, found.strand.seat).name
  if found.depth == @depth { name } else { "{year} {name}" }
}

fn Walk.strip(self, partner: Partner, side: Side) -> Strip {
  spec own = @strand(partner, side)
  spec other = @other(partner)
  claim is_true_strip(@history, own, other, @depth, result)
  claim selects_meetings(@history, own, other, @depth, @cursor, result)

  meetings = List.filled_by(site_count, site => @meeting_at(partner, side, site))
  bands = pieces.cut(meetings).map(piece => Band {
    start: piece.start,
    end: piece.end,
    ink: @ink(partner, piece.source),
    label: @label(piece.source),
    is_selected: piece.source is some(meeting) and @is_at_cursor(meeting),
  })

  Strip { title: if side is :mother { @name(partner) } else { "" }, bands }
}

spec fn is_listed(ancestors: [Ancestor], seat: Seat) -> Bool {
  ancestors.any(ancestor => ancestor.seat == seat)
}

spec fn is_giver(ancestors: [Ancestor], seat: Seat) -> Bool {
  ancestors.any(ancestor => ancestor.seat == seat and not ancestor.left_no_trace())
}

fn Walk.cards(self) -> BySeat<Card> {
  claim every seat: Seat {
    (result[seat].standing is :colored)
        == (is_giver(@ancestors[0], seat) or is_giver(@ancestors[1], seat))
      and (result[seat].standing is :colored | :gray)
        == (is_listed(@ancestors[0], seat) or is_listed(@ancestors[1], seat))
      and result[seat].is_starred == ends_in(@stretches, @depth, seat)
  }

  var cards: BySeat<Card> = scene.blank_cards(@history, @depth, is_picking: @depth == 0)
  for partner in Partner.all {
    add_family(edit cards, @ancestors[Int(partner)])
    @paint(edit cards, partner)
  }

  for at, stretch in @stretches {
    // The stars so far are for the stretches so far.
    invariant every seat: Seat {
      cards[seat].is_starred == ends_in(@stretches[..at], @depth, seat)
    }

    if stretch.meeting.depth == @depth { cards[stretch.meeting.strand.seat].is_starred = true }
  }

  cards
}

// Someone who gave a piece to the other villager stays colored.
fn add_family(edit cards: BySeat<Card>, ancestors: [Ancestor]) {
  claim every seat: Seat {
    (cards[seat].standing is :colored)
        == ((old cards)[seat].standing is :colored or is_giver(ancestors, seat))
      and (cards[seat].standing is :colored | :gray)
        == ((old cards)[seat].standing is :colored | :gray or is_listed(ancestors, seat))
      and cards[seat].is_starred == (old cards)[seat].is_starred
  }

  for ancestor in ancestors {
    edit card = cards[ancestor.seat]
    if not ancestor.left_no_trace() {
      card.standing = :colored
    } else if card.standing is not :colored {
      card.standing = :gray
    }
  }
}

fn Walk.paint(self, edit cards: BySeat<Card>, partner: Partner) {
  claim every seat: Seat {
    cards[seat].standing == (old cards)[seat].standing
      and cards[seat].is_starred == (old cards)[seat].is_starred
  }

  for side in Side.all {
    own = @strand(partner, side)
    for site in 0..site_count {
      carrier = @history.origin(0, own, site, @depth)
      cards[carrier.seat].paint.put(
        carrier.side,
        site,
        @ink(partner, @meeting_at(partner, side, site)),
      )
    }
  }
}

fn Walk.invitation(self) -> [Text; 2] {
  [
    "{@both_names()} share {@stretches.size.with_noun("stretch", "stretches")} of chromosome.",
    "Pick someone else with the arrow keys, or press Space to step back.",
  ]
}

fn Walk.summary(self) -> [Text; 2] {
  common = @ancestors[0].count(ancestor => @ancestor(:second, ancestor.seat) is not none)
  here = @stretches.count(stretch => stretch.meeting.depth == @depth)
  passed = @stretches.count(stretch => stretch.meeting.depth < @depth)
  [
    "{words.generations(@depth)} back, {@both_names()} have {common.with_noun("ancestor", "ancestors")} in common.",
    "Shared stretches: {here} meeting here ★, {passed} already met, {@stretches.size - here - passed} still to meet.",
  ]
}

fn Walk.detail(self) -> [Text; 2] {
  introduction = words.introduction(@history, @depth, @cursor)
  if @depth == 0 { return [introduction, ""] }

  person = @history.person(@depth, @cursor)
  descendants = Partner.all.filter(partner => @ancestor(partner, @cursor) is not none)
  if descendants.is_empty() {
    return [introduction, "Neither villager is descended from {words.them(person.sex)}."]
  }

  whose = if descendants.size == 2 {
    "both {@both_names()}"
  } else {
    "{@name(descendants[0])} alone"
  }

  [
    "{person.name}, born in {birth_year(@depth)}, is {words.forebear(person.sex, @depth)} to {whose}.",
    @bequest(person.sex),
  ]
}

// What the ancestor at the cursor passed down to the two.
fn Walk.bequest(self, sex: village.Sex) -> Text {
  them = words.them(sex)
  meeting = @stretches.count(stretch => @is_at_cursor(stretch.meeting))
  if meeting > 0 {
    return "{meeting.with_noun("shared stretch meets", "shared stretches meet")} in {them}."
  }

  heirs = Partner.all.filter(partner => {
    @ancestor(partner, @cursor) is some(ancestor) and not ancestor.left_no_trace()
  })

  match heirs.size {
    0 => "Neither of them carries anything of {words.theirs(sex)}."
    1 => "Only {@name(heirs[0])} carries anything of {words.theirs(sex)}."
    else => "Both carry something of {words.theirs(sex)}, but no new stretch meets here."
  }
}
