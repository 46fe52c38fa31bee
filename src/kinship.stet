// Finds the stretches that two of today's villagers share, and the ancestors in whom they meet.
import ./genome { Side, Site, site_count }
import ./pieces { Piece }
import ./village { Depth, Seat, Strand, Village, founding_depth, true_origin }

// The ancestor's strand of which both villagers have a copy.
pub data Meeting { depth: Depth, strand: Strand }

// The two strands have one origin at this depth and site.
pub spec fn have_met(history: Village, a: Strand, b: Strand, site: Site, depth: Depth) -> Bool {
  true_origin(history, 0, a, site, depth) == true_origin(history, 0, b, site, depth)
}

// Follows one site of two strands back until they join. Returns none if they come from different
// strands of the founders.
pub fn meeting(history: Village, a: Strand, b: Strand, site: Site) -> Meeting? {
  claim (result is none)
    == every depth in 0..=founding_depth { not have_met(history, a, b, site, depth) }

  // Both really inherited the site from that ancestor, and from nobody later.
  claim if result is some(found) {
    found.strand == true_origin(history, 0, a, site, found.depth)
      and found.strand == true_origin(history, 0, b, site, found.depth)
  }

  claim if result is some(found) {
    every later in 0..found.depth { not have_met(history, a, b, site, later) }
  }

  for depth in 0..founding_depth + 1 {
    strand = history.origin(0, a, site, depth)
    if strand == history.origin(0, b, site, depth) { return Meeting { depth, strand } }
  }

  none
}

// Some of the sites on a person's two sets.
pub data Sites { sets: [[Bool; site_count]; 2] = [[false; site_count]; 2] }

pub fn Sites.has(self, side: Side, site: Site) -> Bool { @sets[Int(side)][site] }

// The sites of the villager `own` that meet either of `other`'s sets in this person.
pub fn sites_meeting_in(
  history: Village,
  own: Seat,
  other: Seat,
  depth: Depth,
  seat: Seat,
) -> Sites {
  claim every side: Side, site: Site {
    result.has(side, site)
      == meets_either_in(history, Strand { seat: own, side }, other, site, depth, seat)
  }

  var sites = Sites {}
  for side in Side.all {
    for site in 0..site_count {
      sites.sets[Int(side)][site] =
        site_meets_in(history, Strand { seat: own, side }, other, site, depth, seat)
    }
  }

  sites
}

fn site_meets_in(
  history: Village,
  own: Strand,
  other: Seat,
  site: Site,
  depth: Depth,
  seat: Seat,
) -> Bool {
  claim result == meets_either_in(history, own, other, site, depth, seat)

  Side.all.any(side => {
    meeting(history, own, Strand { seat: other, side }, site) is some(found)
      and found.depth == depth
      and found.strand.seat == seat
  })
}

// The sites from `start` up to `end`, on one set of the first villager's and one of the second's.
pub data Stretch { first: Side, second: Side, start: Site, end: Size, meeting: Meeting }
  where start < end <= site_count

pub spec fn covers(stretch: Stretch, first: Side, second: Side, site: Site) -> Bool {
  stretch.first == first and stretch.second == second and stretch.start <= site < stretch.end
}

// Both strands inherited the site from this ancestor's strand, and from nobody later.
pub spec fn meet_in(history: Village, a: Strand, b: Strand, site: Site, place: Meeting) -> Bool {
  place.strand == true_origin(history, 0, a, site, place.depth)
    and place.strand == true_origin(history, 0, b, site, place.depth)
    and every later in 0..place.depth { not have_met(history, a, b, site, later) }
}

pub spec fn ever_meet(history: Village, a: Strand, b: Strand, site: Site) -> Bool {
  any depth in 0..=founding_depth { have_met(history, a, b, site, depth) }
}

// A site that meets is in one stretch, and any other site is in none.
pub spec fn cover_what_meets(
  history: Village,
  first: Seat,
  second: Seat,
  stretches: [Stretch],
) -> Bool {
  every own: Side, theirs: Side, site: Site {
    stretches.count(stretch => covers(stretch, own, theirs, site))
      == if ever_meet(
        history,
        Strand { seat: first, side: own },
        Strand { seat: second, side: theirs },
        site,
      ) {
        1
      } else {
        0
      }
  }
}

// All of a stretch meets in the ancestor that it names.
pub spec fn name_their_meetings(
  history: Village,
  first: Seat,
  second: Seat,
  stretches: [Stretch],
) -> Bool {
  every stretch in stretches {
    every site in stretch.start..stretch.end {
      meet_in(
        history,
        Strand { seat: first, side: stretch.first },
        Strand { seat: second, side: stretch.second },
        site,
        stretch.meeting,
      )
    }
  }
}

// Compares each of one villager's two sets with each of the other's.
pub fn shared_stretches(history: Village, first: Seat, second: Seat) -> List<Stretch> {
  claim cover_what_meets(history, first, second, result)
  claim name_their_meetings(history, first, second, result)

  var found = List<Stretch>()
  for first_side in Side.all {
    for second_side in Side.all {
      (a, b) =
        (Strand { seat: first, side: first_side }, Strand { seat: second, side: second_side })
      found.append(stretches_between(history, a, b))
    }
  }

  found
}

fn stretches_between(history: Village, a: Strand, b: Strand) -> List<Stretch> {
  claim every own: Side, theirs: Side, site: Site {
    result.count(stretch => covers(stretch, own, theirs, site))
      == if own == a.side and theirs == b.side and ever_meet(history, a, b, site) { 1 } else { 0 }
  }

  claim every stretch in result {
    stretch.first == a.side
      and stretch.second == b.side
      and every site in stretch.start..stretch.end { meet_in(history, a, b, site, stretch.meeting) }
  }

  meetings = List.filled_by(site_count, site => meeting(history, a, b, site))
  runs = pieces.cut(meetings)
  var found = List<Stretch>()
  for at, piece in runs {
    invariant every own: Side, theirs: Side, site: Site {
      found.count(stretch => covers(stretch, own, theirs, site))
        == if own == a.side and theirs == b.side and meetings[site] is not none {
          runs[..at].count(run => run.start <= site < run.end)
        } else {
          0
        }
    }

    shared = piece.source else continue
    found.push(Stretch {
      first: a.side,
      second: b.side,
      start: piece.start,
      end: piece.end,
      meeting: shared,
    })
  }

  found
}

// Some site of the two villagers meets in this person.
pub spec fn is_meeting_place(
  history: Village,
  first: Seat,
  second: Seat,
  depth: Depth,
  seat: Seat,
) -> Bool {
  any own: Side, theirs: Side, site: Site {
    meets_in_person(
      history,
      Strand { seat: first, side: own },
      Strand { seat: second, side: theirs },
      site,
      depth,
      seat,
    )
  }
}

// This site of the two strands meets in this person, in either of their sets.
pub spec fn meets_in_person(
  history: Village,
  a: Strand,
  b: Strand,
  site: Site,
  depth: Depth,
  seat: Seat,
) -> Bool {
  strand = true_origin(history, 0, a, site, depth)
  strand.seat == seat and meet_in(history, a, b, site, Meeting { depth, strand })
}

// This site of `own` meets either of the other villager's sets in this person.
pub spec fn meets_either_in(
  history: Village,
  own: Strand,
  other: Seat,
  site: Site,
  depth: Depth,
  seat: Seat,
) -> Bool {
  any side: Side {
    meets_in_person(history, own, Strand { seat: other, side }, site, depth, seat)
  }
}

pub spec fn ends_in(stretches: [Stretch], depth: Depth, seat: Seat) -> Bool {
  stretches.any(stretch => stretch.meeting.depth == depth and stretch.meeting.strand.seat == seat)
}

pub proof fn stretches_end_in_meeting_places(
  history: Village,
  first: Seat,
  second: Seat,
  stretches: [Stretch],
  depth: Depth,
  seat: Seat,
) {
  require cover_what_meets(history, first, second, stretches)
  require name_their_meetings(history, first, second, stretches)
  claim ends_in(stretches, depth, seat) == is_meeting_place(history, first, second, depth, seat)

  prove every stretch in stretches {
    meets_in_person(
      history,
      Strand { seat: first, side: stretch.first },
      Strand { seat: second, side: stretch.second },
      stretch.start,
      stretch.meeting.depth,
      stretch.meeting.strand.seat,
    )
  }

  prove every own: Side, theirs: Side, site: Site {
    if meets_in_person(
      history,
      Strand { seat: first, side: own },
      Strand { seat: second, side: theirs },
      site,
      depth,
      seat,
    ) {
      ends_in(stretches, depth, seat)
    }
  } by {
    prove stretches.count(stretch => covers(stretch, own, theirs, site)) == 1
  }
}
