// What replies say of a rope, in metres.
import format { Flat }
import json { Json }
import ./lay { End }
import ./rigging { Pulley, Rigging, WearTable }
import ./rope { Rope }
import ./units { Metres, metres }

pub data Summary is Json {
  id: Text,
  original_m: Metres,
  remaining_m: Metres,
  removed_m: Metres,
  working_end: End,
}

pub fn summary(id: Str, rope: Rope) -> Summary {
  claim result.remaining_m + result.removed_m == result.original_m
  claim result.original_m.units == rope.pieces.size
  claim result.remaining_m.units == rope.lay.length()

  Summary {
    id,
    original_m: metres(rope.pieces.size),
    remaining_m: metres(rope.lay.length()),
    removed_m: metres(rope.removed_length()),
    working_end: rope.lay.working_end,
  }
}

pub data Details is Json { summary: Flat<Summary>, pulleys: List<Pulley>, wear_table: WearTable }

pub fn details(id: Str, rope: Rope, rigging: Rigging) -> Details {
  Details {
    summary: Flat(summary(id, rope)),
    pulleys: rigging.pulleys,
    wear_table: rigging.wear_table,
  }
}
