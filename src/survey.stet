// Finds the stretches of a rope that need attention. Every position here is a distance from the
// working end, and `pieces` is the rope as it's laid out.
import ./lay { Span }
import ./rope { Piece, Wear }

// Returns the stretches that failed an inspection, in order, with those that touch joined together.
pub fn failed_stretches(pieces: [Piece]) -> List<Span> {
  claim every stretch in result { stretch.to <= pieces.size }
  claim every at, piece in pieces { piece.has_failed == result.any(stretch => stretch.has(at)) }

  var stretches = List<Span>(), from = 0
  for at, piece in pieces {
    if not piece.has_failed {
      if from < at { stretches.push(Span { from, to: at }) }
      from = at + 1
    }
  }

  if from < pieces.size { stretches.push(Span { from, to: pieces.size }) }
  stretches
}

pub fn peak(pieces: [Piece], amount: fn(Piece) -> Wear) -> Wear {
  var most: Wear = 0
  for piece in pieces { most = max(most, amount(piece)) }
  most
}

// Divides a rope into sections from the working end. The last may be shorter than the others.
fn divide(length: Size, section_length: Int) -> List<Span> {
  require section_length > 0

  List.filled_by(length.ceil_div(section_length), index => {
    from = index * section_length
    Span { from, to: min(from + section_length, length) }
  })
}

// A rope breaks at its weakest piece, so a section goes by its peaks and not by an average.
pub data Section {
  distances: Span,
  peak_wear: Wear,
  peak_at: Int,
  since_inspection: Wear,
  has_failed: Bool,
}

fn section(pieces: [Piece], distances: Span) -> Section {
  inside = pieces[distances.from..distances.to]
  peak_wear = peak(inside, piece => piece.wear)
  offset = inside.find_where(piece => piece.wear == peak_wear) else panic("a section isn't empty")
  Section {
    distances,
    peak_wear,
    peak_at: distances.from + offset,

    // Another look can't clear a piece that has failed, so there's no call for one.
    since_inspection: peak(inside, piece => if piece.has_failed {
      0
    } else {
      piece.since_inspection
    }),
    has_failed: inside.any(piece => piece.has_failed),
  }
}

pub fn sections(pieces: [Piece], section_length: Int) -> List<Section> {
  require section_length > 0

  divide(pieces.size, section_length).map(distances => section(pieces, distances))
}

// Ranks the sections that failed an inspection first, and then by wear. Ties keep their order.
pub fn worst(sections: [Section]) -> List<Section> {
  claim every each in sections { result.has(each) == (each.has_failed or each.peak_wear > 0) }
  claim every at in 1..result.size {
    (ahead, behind) = (result[at - 1], result[at])
    if ahead.has_failed == behind.has_failed {
      ahead.peak_wear >= behind.peak_wear
    } else {
      ahead.has_failed
    }
  }

  sections
    .filter(each => each.has_failed or each.peak_wear > 0)
    .sorted_by(each => (not each.has_failed, -each.peak_wear))
}

// Ranks the sections by the wear that nobody has looked at, and then by all of their wear.
pub fn to_inspect(sections: [Section]) -> List<Section> {
  claim every each in sections { result.has(each) == (each.since_inspection > 0) }
  claim every at in 1..result.size {
    result[at - 1].since_inspection >= result[at].since_inspection
  }

  sections
    .filter(each => each.since_inspection > 0)
    .sorted_by(each => (-each.since_inspection, -each.peak_wear))
}
