// Finds out whether an edit fits, before anything is changed, and says why if it doesn't.

import ./patches { Node }
import ./roster { Roster }

// What an edit needs beside a slot for each unit, if it's made now or once all the fades have
// ended.
internal data ExtraSlots { now: Size, after_fades: Size }

// `needed` counts the new patch's units, those that would be fading beside them, and the places
// that units would be leaving. `fits_after_fades` says whether the edit would fit once the units
// and the shares that are now fading have gone.
pub data NoRoom { needed: Int, capacity: Int, fits_after_fades: Bool }

NoRoom is Shown {
  fn text(self) -> Text {
    advice = if @fits_after_fades { "wait for the fades to end" } else { "remove some units first" }
    "the edit needs {@needed.with_noun("slot", "slots")} and the table has {@capacity}: {advice}"
  }
}

// Every unit keeps its slot through an edit, if only to fade, so newcomers need vacant ones.
internal fn find_shortage(roster: Roster, nodes: [Node], extra: ExtraSlots) -> NoRoom? {
  proved require roster.is_searchable()
  claim (result is none) == (roster.size + roster.newcomers(nodes) + extra.now <= roster.units.size)

  capacity = roster.units.size
  if roster.size + nodes.size + extra.now <= capacity { return none }
  units = roster.size + nodes.count(node => roster.find(node.id) is none)
  needed = units + extra.now
  if needed <= capacity { return none }

  fading = roster.ranking[..roster.size].count(slot => roster.units[slot].fade.is_out)
  returning =
    nodes.count(node => roster.find(node.id) is some(slot) and roster.units[slot].fade.is_out)
  needed_later = units - (fading - returning) + extra.after_fades
  NoRoom { needed, capacity, fits_after_fades: needed_later <= capacity }
}
