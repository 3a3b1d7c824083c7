// What a rope's logbook holds.
import json { Json }
import ./lay { Lay, Side, Span }
import ./plan { Plan }
import ./rigging { Pulleys, Rigging, Run, WearTable }
import ./rope { Verdict, Wear }
import ./units { Distance, Length, pieces_in }

pub data Layout { pulleys: Pulleys }
pub data Cut { end: Side, length_m: Length }

// Trims of the ends as they were, and then perhaps a reversal, with no haul in between.
pub data Refit { trim_working_m: Distance, trim_drum_m: Distance, reversed: Bool }
  where trim_working_m > 0 or trim_drum_m > 0 or reversed

pub fn Refit.plan(self) -> Plan {
  Plan {
    trim_working: pieces_in(@trim_working_m),
    trim_drum: pieces_in(@trim_drum_m),
    reverses: @reversed,
  }
}

// Returns the lay after a refit, and the marks that were cut off. That's none if it leaves no rope.
pub spec fn Refit.done_to(self, lay: Lay) -> (Lay, [Span])? {
  if @trim_working_m.units + @trim_drum_m.units >= lay.length() { return none }
  (shorter, first) = lay.trimmed(:working, @trim_working_m.units)
  (shortest, second) = shorter.trimmed(:drum, @trim_drum_m.units)
  (if @reversed { shortest.reversed() } else { shortest }, first + second)
}

pub type Note = Text where it.size <= 4_000

// The stretch is measured from the working end.
pub data Inspection { from_m: Distance, to_m: Distance, verdict: Verdict, note: Note }
  where from_m < to_m

pub fn Inspection.distances(self) -> Span {
  Span { from: pieces_in(@from_m), to: pieces_in(@to_m) }
}

pub spec fn Inspection.takes_in(self, lay: Lay, mark: Int) -> Bool {
  lay.kept.has(mark) and @from_m.units <= lay.distance_of(mark) < @to_m.units
}

pub type Event =
  | installed
  | layout(Layout)
  | wear_table(WearTable)
  | cut(Cut)
  | reversal
  | inspection(Inspection)
  | refit(Refit)

pub Event is Json { tag = :member("type") }

pub fn Event.is_failed_inspection(self) -> Bool {
  self is :inspection(inspection) and inspection.verdict is :failed
}

// All that decides which pieces a haul wears, and by how much.
pub data Setup { lay: Lay, rigging: Rigging }

// The wear that these runs put on the piece with this mark. One that's been cut off gets none.
pub spec fn Setup.wear_on(self, runs: [Run], mark: Int) -> Int {
  if @lay.kept.has(mark) { @rigging.wear_at(runs, @lay.distance_of(mark)) } else { 0 }
}

// Returns the wear that these runs put on each piece, by mark, of a rope that had `original`
// pieces.
pub fn Setup.wear_from(self, runs: [Run], original: Size) -> List<Wear> {
  require @lay.kept.to <= original, runs.all(run => run.longer <= @lay.length())

  claim result.size == original
  claim every mark, wear in result { wear == @wear_on(runs, mark) }

  along = @rigging.wear_along(runs, @lay.length())
  List.filled_by(original, mark => if @lay.kept.has(mark) {
    along[@lay.distance_of(mark)]
  } else {
    0
  })
}

// The setup that an event leaves. That's none if it can't be done to this rope.
pub spec fn Setup.after(self, event: Event) -> Setup? {
  match event {
    :installed => none
    :layout(layout) => Setup { ..self, rigging: Rigging { ..@rigging, pulleys: layout.pulleys } }
    :wear_table(wear_table) => Setup { ..self, rigging: Rigging { ..@rigging, wear_table } }
    :cut(cut) => {
      if cut.length_m.units >= @lay.length() { return none }
      Setup { ..self, lay: @lay.split(cut.end, cut.length_m.units).0 }
    }
    :reversal => Setup { ..self, lay: @lay.reversed() }
    :inspection(inspection) => if inspection.to_m.units <= @lay.length() { self } else { none }
    :refit(refit) => Setup { ..self, lay: (try refit.done_to(@lay)).0 }
  }
}

// `setup` is in force from this entry until the next.
pub data Entry { by: Text, event: Event, setup: Setup }
