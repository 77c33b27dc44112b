// The save has three parts, so that a move or a minute costs the same however long the diary is.
// Each part names the one that it follows, and is void once that has been replaced. So when two
// windows write at once, a minute never overwrites a move, nor a move a calf's growing up.
import json { Json }
import ./clock { Minute }
import ./family { Family }
import ./lineage { Lineage, keeps_diary }

// The whole story, which is written when the diary changes. An older save has no id.
pub data Visit { story: Lineage, left_at: Moment, id: Text? = none }
pub Visit is Json { is_saved = true }

// The family as it was at the latest move or dawn since then.
pub data Move { follows: Text, family: Family, left_at: Moment, id: Text }
pub Move is Json { is_saved = true }

// How far the clock has run since either. The rules have no chance in them, so that's enough.
pub data Play { follows: Text, minute: Minute, left_at: Moment }
pub Play is Json { is_saved = true }

// Puts the parts together, under the id that any further play follows.
pub fn latest(take visit: Visit, move: Move?, play: Play?) -> Visit {
  claim keeps_diary(visit.story, result.story)

  var newest = visit
  if move is some(it) and newest.id == it.follows {
    newest.story.family = it.family
    newest.left_at = it.left_at
    newest.id = it.id
  }

  if play is some(it) and newest.id == it.follows {
    newest.story.pass_minutes(it.minute - newest.story.family.minute())
    newest.left_at = it.left_at
  }

  newest
}
