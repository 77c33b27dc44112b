// Paints one frame, from back to front.
import ../rules/family { Family }
import ../rules/names { WhaleId }
import ../tints { alone_tint, frightened_tint }
import ./figure { draw_whale }
import ./frame { Frame }
import ./orca_figure { draw_orca }
import ./pen { Pen }
import ./pod { Pod }
import ./signs
import ./sky { draw_sky }
import ./swimmers { Swimmer }
import ./water
import ./wildlife

pub fn paint(
  pen: Pen,
  frame: Frame,
  family: Family,
  swimmers: [Swimmer],
  pod: Pod,
  picked: WhaleId?,
) {
  draw_sky(pen, frame)
  water.draw_water(pen, frame)
  wildlife.draw_shoals(pen, frame)
  wildlife.draw_squid(pen, frame, swimmers)
  water.draw_depth_marks(pen, frame)

  // She doesn't dive in a visit, and the ring would cover the words.
  if not family.were_orcas_here() { water.draw_reach(pen, frame, family.calf) }

  for orca in pod.orcas(frame) { draw_orca(pen, frame, orca) }
  for swimmer in swimmers {
    if swimmer.is_calf {
      paint_calf(pen, frame, family, swimmer)
    } else if family.find(swimmer.id) is some(whale) {
      if picked == whale.id { signs.draw_halo(pen, frame, swimmer) }
      draw_whale(pen, frame, swimmer, whale.is_napping())
      signs.draw_adult_signs(pen, frame, swimmer, whale)
    }
  }

  water.draw_surface(pen, frame)
  for swimmer in swimmers { signs.draw_name(pen, frame, swimmer) }
}

fn paint_calf(pen: Pen, frame: Frame, family: Family, calf: Swimmer) {
  if family.companion is none {
    signs.draw_calls(pen, frame, calf, alone_tint)
  } else if family.logbook.today.plight() is some(:frightened) {
    signs.draw_calls(pen, frame, calf, frightened_tint)
  } else {
    signs.draw_comfort(pen, frame, calf)
  }

  draw_whale(pen, frame, calf, false)
}
