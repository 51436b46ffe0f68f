// The numbered ponds, in the order that they teach the game.
import ./eddies
import ./level { Level }
import ./millrace
import ./ripples

pub const levels: List<Level> = ripples.levels + eddies.levels + millrace.levels
