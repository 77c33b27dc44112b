// Each whale has one color, in the sea and in the panel. No more than six are alive at once.
import ./rules/names { WhaleId }

const tints: [Literal] = ["#c4b0ff", "#6cc4ff", "#74e0b0", "#ffd57a", "#ffb0d4", "#c9e46c"]

pub const alone_tint: Literal = "#ff7262"
pub const frightened_tint: Literal = "#ffe94d"

pub fn tint_of(companion: WhaleId?) -> Literal {
  id = companion else return alone_tint
  tints[id % tints.size]
}
