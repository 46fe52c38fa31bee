import extra/term_ui as ui
import ./ancestry_scene
import ./invent
import ./keyboard { Key }
import ./legacy_scene
import ./visit { Visit }

test "a flight goes from its start to its end without turning back" (from: u8, to: u8) {
  var flight = Flight { movers: [] }, at = Int(from)
  expect flight.between(from, to) == at
  while not flight.has_landed() {
    flight.advance()
    next = flight.between(from, to)
    expect (Int(to) - next).abs() <= (Int(to) - at).abs()
    at = next
  }

  expect at == to
}

test "pieces land just where the next scene shows them" (seed: Int, step: u8) {
  history = invent.village(seed)
  depth = Int(step) % 12
  parents = ancestry_scene.build(history, 0, depth + 1, 0)
  flight = Flight.new(history, depth, ancestry_scene.build(history, 0, depth, 0), :to_parents)
  landings = Set.of(flight.movers.map(mover => (mover.to, mover.site)))
  for seat, card in parents.cards {
    for side in Side.all {
      for site in 0..site_count {
        expect landings.has((Strand { seat, side }, site))
          == (card.paint.at(side, site) is not none)
      }
    }
  }
}

test "going forward, pieces leave from where the parents' scene shows them" (seed: Int, step: u8) {
  history = invent.village(seed)
  depth = Int(step) % 12
  parents = legacy_scene.build(history, 0, depth + 1, 0)
  children = legacy_scene.build(history, 0, depth, 0)
  for mover in Flight.new(history, depth, children, :to_children).movers {
    expect parents.cards[mover.from.seat].paint.at(mover.from.side, mover.site) == mover.ink
    expect children.cards[mover.to.seat].paint.at(mover.to.side, mover.site) == mover.ink
  }
}

test "pieces fly for under a second, and only then does anyone go gray" {
  var visit = Visit.new()
  _ = visit.press("bbbbb")
  visit.session.send_keys("b")
  var screens = Set.of([visit.render().text()].list()), elapsed = 0s
  while visit.app.flight is not none {
    expect not visit.render().text().contains("  no trace")
    screens.add(visit.next_frame().text())
    elapsed += frame_time
  }

  expect screens.size > 10 and elapsed < 1s
  expect visit.render().text().contains("  no trace")
  expect visit.session.next_timeout() is none
}

test "an arrow lets pieces fly on, unless it picks someone else" {
  var visit = Visit.new(2)
  _ = visit.press("bbbb")
  expect ui.highlighted_text(visit.tap("b")).contains("Astrid")
  _ = visit.next_frame()
  expect ui.highlighted_text(visit.tap("{Key.right}")).contains("Levi") and visit.is_animated()

  _ = visit.press("rb")
  _ = visit.tap("f")
  _ = visit.next_frame()
  expect visit.is_animated()
  frame = visit.tap("{Key.right}")
  expect not visit.is_animated()
  expect ui.highlighted_text(frame).contains("Goran") and frame.text().contains("[2000]")
  expect frame.text().contains("Goran's three pairs of chromosomes")
}
