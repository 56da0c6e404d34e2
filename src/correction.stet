// A steward's word that a piece has another thickness. oven/corrections.stet has its rules.
import ./soak_table { Millimeters }

// Pieces are numbered from 1 in each cycle, so it names the cycle too.
pub data Correction { cycle: Int, number: Int, thickness: Millimeters }
