// How the exhibit was set up, and how it opens.
import colors { ColorSupport }
import ./app { App }

// What stays the same for as long as the exhibit runs.
pub data Setup { terminal: ColorSupport, is_unattended: Bool, village: Int? }

// A number that's short enough to note down, for coming back to a village.
pub fn random_seed() -> Int { 1 + Random.below(9999) }

// The exhibit as it opens, in the village that was asked for or else in one at random.
pub fn Setup.launch(self) -> App { App.new(@village else random_seed()) }
