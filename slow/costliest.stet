// Runs the largest project in the names that take the most room to compare. Start it with slow/run.
import /test/largest { Names }

// Its 4 bytes become 12 when it's normalized, and no character's grow by more than that.
const costly = "\u{1d160}"

fn main() { largest.run(Names { folder: "d", file: costly.repeat(83) }) }
