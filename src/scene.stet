// What one moment of the exhibit shows, apart from where it goes on the screen.
import ./village { population }

// One person in the generation on show.
pub data Card { name: Text }

pub data Scene {
  // Two lines about the whole generation, and two about the person at the cursor.
  summary: [Text; 2],
  detail: [Text; 2],
  cards: [Card; population],
}
