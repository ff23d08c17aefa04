// What the player can ask for.
import ./walker { Side }

pub type Errand = swap | mend | pour | tip

// What a key or a button asks for.
pub type Press = step(Side) | errand(Errand)
