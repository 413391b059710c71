// The standards that tests hold their studies to.
import ./matching { Standard }

// The command's defaults.
pub const usual = Standard { max_gap: 0.1, min_pairs: 30 }

pub const fewest_pairs = Standard { ..usual, min_pairs: 6 }

// The least that the options allow.
pub const lenient = Standard { max_gap: 0.25, min_pairs: 6 }

// Asks for more pairs than any drawn study has. With none to spare, nothing is tightened, so the
// first round's pairs are kept.
pub fn untightened(standard: Standard) -> Standard { Standard { ..standard, min_pairs: 999 } }
