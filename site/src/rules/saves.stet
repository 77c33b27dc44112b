// The save has three parts, so that a move or a minute costs the same however long the diary is.
// Each part names the one that it follows, and is void once that has been replaced. So when two
// windows write at once, a minute never overwrites a move, nor a move a calf's growing up.
import json { Json }
import ./clock { Minute }
import ./family { Family }
import ./lineage { Lineage, keeps_diary }

// The whole story, which is written when the diary changes. An older save has no id.
pub data SavedStory { story: Lineage, left_at: Moment, id: Text? = none }
pub SavedStory is Json { is_saved = true }

// The family as it was at the latest move or dawn since then. A move is a press that changes the
// family, or sets its clock going.
pub data SavedFamily { follows: Text, family: Family, left_at: Moment, id: Text }
pub SavedFamily is Json { is_saved = true }

// How far the clock has run since either. The rules have no chance in them, so that's enough.
pub data SavedMinute { follows: Text, minute: Minute, left_at: Moment }
pub SavedMinute is Json { is_saved = true }

// Puts the parts together, under the id that any further play follows.
pub fn latest(take whole: SavedStory, family: SavedFamily?, minute: SavedMinute?) -> SavedStory {
  claim keeps_diary(whole.story, result.story)

  var newest = whole
  if family is some(it) and newest.id == it.follows {
    newest.story.family = it.family
    newest.left_at = it.left_at
    newest.id = it.id
  }

  if minute is some(it) and newest.id == it.follows {
    newest.story.pass_minutes(it.minute - newest.story.family.minute())
    newest.left_at = it.left_at
  }

  newest
}
