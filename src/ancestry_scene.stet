// The scenes of a walk back through one villager's ancestors.
import arrays
import ./scene { Card, Scene }
import ./village { Seat, Village, population }
import ./words

pub fn picking(history: Village, villager: Seat) -> Scene {
  Scene {
    summary: [
      "These {population} people live in {history.name} today.",
      "Pick one with the arrow keys.",
    ],
    detail: [words.introduction(history, 0, villager), ""],
    cards: arrays.filled_by(seat => Card { name: history.person(0, seat).name }),
  }
}
