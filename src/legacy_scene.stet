// The scenes of a walk forward from one founder.
import ./ancestry
import ./ancestry_scene
import ./genome { Side, Site, site_count }
import ./legacy { has_piece, is_carried }
import ./pieces
import ./scene { Band, Card, Paint, Scene, Strip }
import ./village {
  BySeat, Depth, Person, Seat, Strand, Village, birth_year, founding_depth, population, true_lines,
  true_origin,
}
import ./words

// What has become of one of the founder's sites.
type Fate = vanished | with_others | at_cursor

pub fn build(history: Village, founder: Seat, depth: Depth, cursor: Seat) -> Scene {
  claim every seat: Seat {
    is_true_card(history, founder, depth, seat, result.cards[seat])
  }

  // Each site of the two strips is in one band, which has ink if anyone still carries that site.
  claim result.strips.size == 2
  claim every side: Side, site: Site {
    result.strips[Int(side)].bands.count(band => band.start <= site < band.end) == 1
  }

  claim every side: Side {
    every band in result.strips[Int(side)].bands {
      every site in band.start..band.end {
        (band.ink is not none) == is_carried(history, Strand { seat: founder, side }, site, depth)
      }
    }
  }

  // After a step, the selected bands are those that the person at the cursor has, in either set.
  claim every side: Side {
    every band in result.strips[Int(side)].bands {
      every site in band.start..band.end {
        band.is_selected
          == (depth < founding_depth and any own: Side {
            true_origin(history, depth, Strand { seat: cursor, side: own }, site, founding_depth)
              == Strand { seat: founder, side }
          })
      }
    }
  }

  person = history.person(founding_depth, founder)
  is_picking = depth == founding_depth
  cards = descendant_cards(history, founder, depth)
  fates =
    Side.all.map(side => fates_of(history, Strand { seat: founder, side }, depth, cards[cursor]))
  surviving = fates.sum(set => set.count(fate => fate is not :vanished))
  Scene {
    caption: if is_picking {
      "{person.name}'s three pairs of chromosomes"
    } else {
      "{person.name}'s chromosomes, and what's left of them in {birth_year(depth)}"
    },
    strips: Side.all.map(side => strip(side, fates[Int(side)], is_picking)),
    summary: if is_picking {
      invitation(history)
    } else {
      summary(person, depth, cards, surviving)
    },
    detail: detail(history, person, depth, cursor, cards[cursor]),
    cards,
  }
}

// A descendant is gray when they hold no piece of the founder, and nobody else is.
spec fn is_true_card(
  history: Village,
  founder: Seat,
  depth: Depth,
  seat: Seat,
  card: Card,
) -> Bool {
  card.lines == true_lines(history, depth, seat, founding_depth, founder)
    and (card.standing is :colored) == has_piece(history, founder, depth, seat)
    and (card.standing is :gray)
      == (card.lines > 0 and not has_piece(history, founder, depth, seat))
    and is_true_paint(history, founder, depth, seat, card.paint)
}

// What came from the founder has the color of the set that it came from, and nothing else has ink.
spec fn is_true_paint(
  history: Village,
  founder: Seat,
  depth: Depth,
  seat: Seat,
  paint: Paint,
) -> Bool {
  every side: Side, site: Site {
    origin = true_origin(history, depth, Strand { seat, side }, site, founding_depth)
    if origin.seat == founder {
      paint.at(side, site) == :rainbow(origin.side)
    } else {
      paint.at(side, site) is none
    }
  }
}

fn descendant_cards(history: Village, founder: Seat, depth: Depth) -> BySeat<Card> {
  claim every seat: Seat { is_true_card(history, founder, depth, seat, result[seat]) }

  var cards = scene.blank_cards(history, depth, is_picking: depth == founding_depth)
  lines = history.lines(depth, founding_depth, founder)
  for seat in 0..population {
    // The cards so far are finished.
    invariant every other in 0..seat { is_true_card(history, founder, depth, other, cards[other]) }

    // Only a descendant can hold a piece, so the others' cards are right as they are.
    prove every side: Side, site: Site {
      true_lines(
        history,
        depth,
        seat,
        founding_depth,
        true_origin(history, depth, Strand { seat, side }, site, founding_depth).seat,
      ) > 0
    } by {
      village.origin_is_an_ancestor(history, depth, Strand { seat, side }, site, founding_depth)
    }

    if lines[seat] == 0 { continue }
    edit card = cards[seat]
    card.paint = paint_of(history, founder, depth, seat)
    card.lines = lines[seat]
    card.standing = if card.paint.inked_sites() > 0 { :colored } else { :gray }
  }

  cards
}

fn paint_of(history: Village, founder: Seat, depth: Depth, seat: Seat) -> Paint {
  claim is_true_paint(history, founder, depth, seat, result)

  var paint = Paint {}
  for side in Side.all {
    originals = legacy.inherited(history, founder, depth, Strand { seat, side })
    spec before = paint
    for site, original in originals {
      invariant every own: Side, other: Site {
        if own == side and other < site and originals[other] is some(set) {
          paint.at(own, other) == :rainbow(set)
        } else {
          paint.at(own, other) == before.at(own, other)
        }
      }

      if original is some(set) { paint.put(side, site, :rainbow(set)) }
    }
  }

  paint
}

fn fates_of(history: Village, original: Strand, depth: Depth, at_cursor: Card) -> List<Fate> {
  List.filled_by(site_count, site => {
    if not legacy.survives(history, original, site, depth) { return Fate.vanished }
    is_here = Side.all.any(side => at_cursor.paint.at(side, site) == :rainbow(original.side))
    if is_here { Fate.at_cursor } else { Fate.with_others }
  })
}

fn strip(side: Side, fates: [Fate], is_picking: Bool) -> Strip {
  require fates.size == site_count

  bands = pieces.cut(fates).map(piece => Band {
    start: piece.start,
    end: piece.end,
    ink: if piece.source is :vanished { none } else { :rainbow(side) },
    is_selected: piece.source is :at_cursor and not is_picking,
  })

  Strip { title: "from {side.name}", bands }
}

fn invitation(history: Village) -> [Text; 2] {
  [
    "These {population} people founded {history.name}. Whose pieces will last?",
    "Pick one with the arrow keys, then press Space to step forward a generation.",
  ]
}

fn summary(founder: Person, depth: Depth, cards: [Card], surviving: Size) -> [Text; 2] {
  descendants = cards.count(card => card.lines > 0)
  carriers = cards.count(card => card.standing is :colored)
  later = "{words.generations(founding_depth - depth)} on"
  if descendants == 0 {
    return [
      "{later}, {founder.name} has no descendants.",
      "The line has ended, and every piece has vanished.",
    ]
  }

  carry = if carriers == 0 { "none carries" } else { carriers.with_noun("carries", "carry") }
  [
    "{later}, {founder.name} has {descendants.with_noun("descendant", "descendants")}, and {carry} a piece.",
    if surviving == 0 {
      "The family goes on, but every piece of {founder.name} has vanished for good."
    } else if surviving == 2 * site_count {
      "Nothing has vanished yet."
    } else {
      "{words.percent(surviving)} of {founder.name}'s chromosomes can still be found. The rest is gone for good."
    },
  ]
}

fn detail(history: Village, founder: Person, depth: Depth, cursor: Seat, card: Card) -> [Text; 2] {
  introduction = words.introduction(history, depth, cursor)
  if depth == founding_depth { return [introduction, ""] }
  if card.lines == 0 {
    return [introduction, "{card.name} isn't descended from the founder {founder.name}."]
  }

  relation = words.offspring(history.person(depth, cursor).sex, founding_depth - depth)
  sites = card.paint.inked_sites()
  [
    "{card.name}, born in {birth_year(depth)}, is {founder.name}'s {relation}{words.along_lines(card.lines)}.",
    if sites == 0 {
      "{card.name} carries nothing of {founder.name}'s."
    } else {
      "{words.percent(sites)} of {card.name}'s chromosomes came from {founder.name}."
    },
  ]
}

// A visitor who walks back from a villager and one who walks forward from a founder are told the
// same about those two people.
pub proof fn both_walks_agree(
  history: Village,
  villager: Seat,
  founder: Seat,
  cursors: (Seat, Seat),
) {
  spec back = ancestry_scene.build(history, villager, founding_depth, cursors.0).cards[founder]
  spec forward = build(history, founder, 0, cursors.1).cards[villager]
  claim (back.standing is :gray) == (forward.standing is :gray)
  claim (back.standing is :colored) == (forward.standing is :colored)
  claim back.lines == forward.lines

  prove ancestry.has_inherited(history, villager, founding_depth, founder)
    == has_piece(history, founder, 0, villager)
}
