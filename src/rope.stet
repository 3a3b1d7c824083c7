// One physical rope, as a row of pieces in the order of their marks. Cuts and reversals only change
// its lay. They never move or drop a piece, so whatever is known of a piece stays with it.
import server/store
import ./lay { Lay, Side, Span }

pub type Wear = Int where it >= 0

pub data Piece {
  wear: Wear = 0,

  // The part of `wear` that a late entry showed it never took. Wear can't be taken back.
  overstated: Wear = 0,

  // The true wear from the hauls that started at or after its latest inspection.
  since_inspection: Wear = 0,
  has_failed: Bool = false,
} where overstated <= wear

// What the hauls put on it, by the log as it now stands.
pub fn Piece.true_wear(self) -> Wear { @wear - @overstated }

fn Piece.corrected(self, true_wear: Wear, since_inspection: Wear) -> Piece {
  wear = max(@wear, true_wear)
  Piece { ..self, wear, overstated: wear - true_wear, since_inspection }
}

pub type Rope {
  pub readonly pieces: List<Piece>,
  pub readonly lay: Lay,
  pub readonly offcuts: List<Span> = [],

  // This is false in a rope that was saved before pieces had `overstated`.
  pub readonly knows_true_wear: Bool = false,
}
  claim @lay.kept.to <= @pieces.size
  claim every offcut in @offcuts { offcut.to <= @pieces.size }

  // What's left and what was cut off add up to the original.
  claim @lay.kept.to - @lay.kept.from + @offcuts.sum(cut => cut.to - cut.from) == @pieces.size

pub Rope is store.Row

pub fn Rope.new(length: Int) -> Rope {
  require length > 0

  claim result.pieces.size == length and result.lay.length() == length
  claim result.lay.kept.from == 0 and result.lay.working_end is :a and result.knows_true_wear
  claim every piece in result.pieces { piece == Piece {} }

  Rope {
    pieces: List.filled(length, Piece {}),
    lay: Lay { kept: Span { from: 0, to: length }, working_end: :a },
    knows_true_wear: true,
  }
}

pub fn Rope.removed_length(self) -> Int {
  claim @lay.length() + result == @pieces.size

  @offcuts.sum(cut => cut.to - cut.from)
}

// Returns the pieces that are left, from the working end to the drum.
pub fn Rope.laid_out(self) -> List<Piece> {
  claim result.size == @lay.length()
  claim every distance, piece in result { piece == @pieces[@lay.mark_at(distance)] }

  List.filled_by(@lay.length(), distance => @pieces[@lay.mark_at(distance)])
}

// Adds a haul's wear. Both lists are by mark, and `is_seen` says which pieces have been inspected
// since the haul.
pub fn Rope.add_wear(edit self, added: [Wear], is_seen: [Bool]) {
  require added.size == @pieces.size, is_seen.size == @pieces.size

  claim @lay == old @lay and @offcuts == old @offcuts and @pieces.size == old @pieces.size
  claim @knows_true_wear == old @knows_true_wear
  claim every mark, was in old @pieces {
    now = @pieces[mark]
    now.wear == was.wear + added[mark]
      and now.true_wear() == was.true_wear() + added[mark]
      and now.since_inspection
        == was.since_inspection + (if is_seen[mark] { 0 } else { added[mark] })
      and now.has_failed == was.has_failed
  }

  for mark, wear in added {
    @pieces[mark].wear += wear
    if not is_seen[mark] { @pieces[mark].since_inspection += wear }
  }
}

// Some hauls that came after every inspection were counted as putting `counted` on each mark, and
// really put `due`. Wear can't be taken back, so a piece that was given too much keeps it.
pub fn Rope.count_again(edit self, counted: [Wear], due: [Wear]) {
  require counted.size == @pieces.size, due.size == @pieces.size

  claim @lay == old @lay and @offcuts == old @offcuts and @pieces.size == old @pieces.size
  claim @knows_true_wear == old @knows_true_wear
  claim every mark, was in old @pieces {
    now = @pieces[mark]
    now.true_wear() == was.true_wear() - counted[mark] + due[mark]
      and now.wear == max(was.wear, now.true_wear())
      and now.since_inspection == was.since_inspection - counted[mark] + due[mark]
      and now.has_failed == was.has_failed
  }

  for mark, wear in due {
    change = wear - counted[mark]
    was = @pieces[mark]
    @pieces[mark] = was.corrected(was.true_wear() + change, was.since_inspection + change)
  }
}

// `rebuilt` has this rope's pieces, by mark, as they'd be if nothing had been posted late.
pub fn Rope.take_true_wear(edit self, rebuilt: [Piece]) {
  require rebuilt.size == @pieces.size

  claim @lay == old @lay and @offcuts == old @offcuts and @pieces.size == old @pieces.size
  claim @knows_true_wear
  claim every mark, was in old @pieces {
    now = @pieces[mark]
    now.true_wear() == rebuilt[mark].wear
      and now.wear == max(was.wear, now.true_wear())
      and now.since_inspection == rebuilt[mark].since_inspection
      and now.has_failed == was.has_failed
  }

  for mark, real in rebuilt {
    @pieces[mark] = @pieces[mark].corrected(real.wear, real.since_inspection)
  }

  @knows_true_wear = true
}

pub type Verdict = passed | failed

// `later` is by mark, and has the wear that's already counted but came after the inspection.
pub fn Rope.inspect(edit self, marks: Span, verdict: Verdict, later: [Wear]) {
  require marks.to <= @pieces.size, later.size == @pieces.size

  claim @lay == old @lay and @offcuts == old @offcuts and @pieces.size == old @pieces.size
  claim @knows_true_wear == old @knows_true_wear
  claim every mark, was in old @pieces {
    now = @pieces[mark]
    now.wear == was.wear
      and now.true_wear() == was.true_wear()
      and now.since_inspection == (if marks.has(mark) { later[mark] } else { was.since_inspection })
      and now.has_failed == (was.has_failed or (marks.has(mark) and verdict is :failed))
  }

  for mark in marks.from..marks.to {
    @pieces[mark].since_inspection = later[mark]
    if verdict is :failed { @pieces[mark].has_failed = true }
  }
}

pub data NothingLeft {}

pub fn Rope.cut(edit self, side: Side, length: Int) {
  require length > 0

  claim fails == (length >= (old @lay).length())
  claim if fails { self == old self }
  claim @pieces == old @pieces
  claim if succeeds {
    (lay, offcut) = (old @lay).split(side, length)
    @lay == lay and @offcuts == old @offcuts + [offcut]
  }

  if length >= @lay.length() { fail NothingLeft {} }
  (lay, offcut) = @lay.split(side, length)
  @lay = lay
  @offcuts.push(offcut)
}

pub fn Rope.reverse(edit self) {
  claim @lay == (old @lay).reversed()
  claim @pieces == old @pieces and @offcuts == old @offcuts

  @lay = @lay.reversed()
}
