// The scenes of a walk forward from one founder.
import ./genome { Side, site_count }
import ./legacy
import ./pieces
import ./scene { Band, Card, Scene, Strip }
import ./village {
  BySeat, Depth, Person, Seat, Strand, Village, birth_year, founding_depth, population,
}
import ./words

// What has become of one of the founder's sites.
type Fate = vanished | with_others | at_cursor

pub fn build(history: Village, founder: Seat, depth: Depth, cursor: Seat) -> Scene {
  person = history.person(founding_depth, founder)
  is_picking = depth == founding_depth
  cards = descendant_cards(history, founder, depth)
  fates =
    Side.all.map(side => fates_of(history, Strand { seat: founder, side }, depth, cards[cursor]))
  surviving = fates.sum(set => set.count(fate => fate is not :vanished))
  Scene {
    caption: if is_picking {
      "{person.name}'s three pairs of chromosomes"
    } else {
      "{person.name}'s chromosomes, and what's left of them in {birth_year(depth)}"
    },
    strips: Side.all.map(side => strip(side, fates[Int(side)], is_picking)),
    summary: if is_picking {
      invitation(history)
    } else {
      summary(person, depth, cards, surviving)
    },
    detail: detail(history, person, depth, cursor, cards[cursor]),
    cards,
  }
}

fn descendant_cards(history: Village, founder: Seat, depth: Depth) -> BySeat<Card> {
  var cards = scene.blank_cards(history, depth, is_picking: depth == founding_depth)
  lines = history.lines(depth, founding_depth, founder)
  for seat in 0..population {
    if lines[seat] == 0 { continue }
    edit card = cards[seat]
    for side in Side.all {
      for site, original in legacy.inherited(history, founder, depth, Strand { seat, side }) {
        if original is some(set) { card.paint.put(side, site, :rainbow(set)) }
      }
    }

    card.lines = lines[seat]
    card.standing = if card.paint.inked_sites() > 0 { :colored } else { :gray }
  }

  cards
}

fn fates_of(history: Village, original: Strand, depth: Depth, at_cursor: Card) -> List<Fate> {
  List.filled_by(site_count, site => {
    if not legacy.survives(history, original, site, depth) { return Fate.vanished }
    is_here = Side.all.any(side => at_cursor.paint.at(side, site) == :rainbow(original.side))
    if is_here { Fate.at_cursor } else { Fate.with_others }
  })
}

fn strip(side: Side, fates: [Fate], is_picking: Bool) -> Strip {
  bands = pieces.cut(fates).map(piece => Band {
    start: piece.start,
    end: piece.end,
    ink: if piece.source is :vanished { none } else { :rainbow(side) },
    is_selected: piece.source is :at_cursor and not is_picking,
  })

  Strip { title: "from {side.name}", bands }
}

fn invitation(history: Village) -> [Text; 2] {
  [
    "These {population} people founded {history.name}. Whose pieces will last?",
    "Pick one with the arrow keys, then press Space to step forward a generation.",
  ]
}

fn summary(founder: Person, depth: Depth, cards: [Card], surviving: Size) -> [Text; 2] {
  descendants = cards.count(card => card.lines > 0)
  carriers = cards.count(card => card.standing is :colored)
  later = "{words.generations(founding_depth - depth)} on"
  if descendants == 0 {
    return [
      "{later}, {founder.name} has no descendants.",
      "The line has ended, and every piece has vanished.",
    ]
  }

  [
    "{later}, {founder.name} has {descendants.with_noun("descendant", "descendants")}, and {carriers.with_noun("carries", "carry")} a piece.",
    if surviving == 0 {
      "The family goes on, but every piece of {founder.name} has vanished for good."
    } else if surviving == 2 * site_count {
      "Nothing has vanished yet."
    } else {
      "{words.percent(surviving)} of {founder.name}'s chromosomes can still be found. The rest is gone for good."
    },
  ]
}

fn detail(history: Village, founder: Person, depth: Depth, cursor: Seat, card: Card) -> [Text; 2] {
  introduction = words.introduction(history, depth, cursor)
  if depth == founding_depth { return [introduction, ""] }
  if card.lines == 0 {
    return [introduction, "{card.name} isn't descended from the founder {founder.name}."]
  }

  relation = words.offspring(history.person(depth, cursor).sex, founding_depth - depth)
  sites = card.paint.inked_sites()
  [
    "{card.name}, born in {birth_year(depth)}, is {founder.name}'s {relation}{words.along_lines(card.lines)}.",
    if sites == 0 {
      "{card.name} carries nothing of {founder.name}'s."
    } else {
      "{words.percent(sites)} of {card.name}'s chromosomes came from {founder.name}."
    },
  ]
}
