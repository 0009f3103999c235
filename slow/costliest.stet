// Runs the largest project in the names that take the most room to compare. Start it with slow/run.
import /test/largest { Names }

// Its 4 bytes become 12 when it's normalized, and no character's grow by more than that.
const costly = "\u{1d160}"

// A folder's name and a file's are kept in different places, so the bytes go in each, and in both.
fn main() {
  largest.run([
    Names { folder: costly.repeat(3), file: costly },
    Names { folder: costly, file: costly.repeat(60) },
    Names { folder: "d", file: costly.repeat(83) },
  ])
}
