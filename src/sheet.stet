// A chart, together with all that the screen shows of it and that's too slow to work out for each
// key. A Sheet never changes, so an edit makes a new one.
import ./chart { Chart }
import ./outline { Outline }

pub type Sheet { pub readonly family: Chart, pub readonly outline: Outline }

pub fn Sheet.new(take family: Chart) -> Sheet { Sheet { outline: Outline.new(family), family } }
