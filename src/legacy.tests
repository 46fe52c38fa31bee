import ./invent
import ./model

test "a founder's pieces are where the model copies them" (seed: Int, founder: Seat, depth: Depth) {
  history = invent.village(seed)
  people = model.copy_down(history, 12, depth)
  for side in Side.all {
    for seat, person in people {
      copies = inherited(history, founder, depth, Strand { seat, side })
      for site, label in person.on(side) {
        if label.seat == founder {
          expect copies[site] == label.side
        } else {
          expect copies[site] is none
        }
      }
    }

    original = Strand { seat: founder, side }
    for site in 0..site_count {
      expect survives(history, original, site, depth)
        == people.any(person => person.mother[site] == original or person.father[site] == original)
    }
  }
}
