# Notes

## Open questions
- The spec doesn't say who can be picked. Here it's anyone alive today for a walk back, and any founder for a walk forward.
- It doesn't say what "shared" means. Here two villagers share a stretch if both inherited it from the same chromosome of one ancestor, and it "meets" in the latest such ancestor. Founders count as unrelated.

## Rules that must always hold
1. However far back I step, the traced pieces cover my villager's chromosomes exactly once, with no gap and no overlap.
2. Each piece is shown with the ancestor that it really came from.
3. An ancestor who is reached along several lines is counted as one person.
4. An ancestor is gray when no piece comes from them, and only then.
5. A stretch that two villagers share meets in the latest ancestor from whom both inherited it.
6. Stepping forward tells the same story as stepping back, and a founder's piece that has vanished never returns.
7. No key and no window size breaks the exhibit, and quitting gives the terminal back.
