// What a rope's logbook holds.
import json { Json }
import ./lay { Lay, Side }
import ./rigging { Pulleys, Rigging, WearTable }
import ./units { Length }

pub data Layout { pulleys: Pulleys }
pub data Cut { end: Side, length_m: Length }

pub type Event = installed | layout(Layout) | wear_table(WearTable) | cut(Cut) | reversal
pub Event is Json { tag = :member("type") }

// All that decides which pieces a haul wears, and by how much.
pub data Setup { lay: Lay, rigging: Rigging }

// `setup` is in force from this entry until the next.
pub data Entry { by: Text, event: Event, setup: Setup }
