// Finds the stretches of a rope that need attention. Every position here is a distance from the
// working end, and `pieces` is the rope as it's laid out.
import ./lay { Span }
import ./rope { Piece, Wear }

// Returns the stretches that failed an inspection, in order, with those that touch joined together.
pub fn failed_stretches(pieces: [Piece]) -> List<Span> {
  claim every stretch in result { stretch.to <= pieces.size }
  claim every at, piece in pieces { piece.has_failed == result.any(stretch => stretch.has(at)) }

  var stretches = List<Span>(), from = 0
  for at, piece in pieces {
    if not piece.has_failed {
      if from < at { stretches.push(Span { from, to: at }) }
      from = at + 1
    }
  }

  if from < pieces.size { stretches.push(Span { from, to: pieces.size }) }
  stretches
}

// Divides a rope into stretches of equal wear, in order, each as long as it can be.
pub fn even_stretches(pieces: [Piece]) -> List<Span> {
  claim every at in 0..pieces.size { result.any(stretch => stretch.has(at)) }
  claim every stretch in result {
    stretch.to <= pieces.size
      and every at in stretch.from..stretch.to { pieces[at].wear == pieces[stretch.from].wear }
  }

  var stretches = List<Span>(), from = 0
  for at, piece in pieces {
    if piece.wear != pieces[from].wear {
      stretches.push(Span { from, to: at })
      from = at
    }
  }

  if from < pieces.size { stretches.push(Span { from, to: pieces.size }) }
  stretches
}

pub fn peak(pieces: [Piece], amount: fn(Piece) -> Wear) -> Wear {
  claim every piece in pieces { amount(piece) <= result }
  claim result == 0 or any piece in pieces { amount(piece) == result }

  var most: Wear = 0
  for piece in pieces { most = max(most, amount(piece)) }
  most
}

// Divides a rope into sections from the working end. The last may be shorter than the others.
fn divide(length: Size, section_length: Int) -> List<Span> {
  require section_length > 0

  claim every index, span in result {
    span.from == index * section_length and span.to == min(span.from + section_length, length)
  }

  // No piece is left out.
  claim every at in 0..length {
    at / section_length < result.size and result[at / section_length].has(at)
  }

  List.filled_by(length.ceil_div(section_length), index => {
    from = index * section_length
    Span { from, to: min(from + section_length, length) }
  })
}

// A rope breaks at its weakest piece, so a section goes by its peaks and not by an average.
pub data Section {
  distances: Span,
  peak_wear: Wear,
  peak_at: Int,
  since_inspection: Wear,
  has_failed: Bool,
}

// Whether a section's figures are those of the pieces in it.
pub spec fn Section.describes(self, pieces: [Piece]) -> Bool {
  Span { from, to } = @distances
  to <= pieces.size
    and from <= @peak_at < to
    and pieces[@peak_at].wear == @peak_wear
    and every at in from..to { pieces[at].wear <= @peak_wear }
    and every at in from..@peak_at { pieces[at].wear < @peak_wear }
    and @has_failed == any at in from..to { pieces[at].has_failed }
    and every at in from..to {
      pieces[at].has_failed or pieces[at].since_inspection <= @since_inspection
    }
    and (@since_inspection == 0 or any at in from..to {
      not pieces[at].has_failed and pieces[at].since_inspection == @since_inspection
    })
}

fn section(pieces: [Piece], distances: Span) -> Section {
  require distances.to <= pieces.size

  claim result.distances == distances and result.describes(pieces)

  inside = pieces[distances.from..distances.to]
  peak_wear = peak(inside, piece => piece.wear)
  offset = inside.find_where(piece => piece.wear == peak_wear) else panic("a section isn't empty")
  Section {
    distances,
    peak_wear,
    peak_at: distances.from + offset,

    // Another look can't clear a piece that has failed, so there's no call for one.
    since_inspection: peak(inside, piece => if piece.has_failed {
      0
    } else {
      piece.since_inspection
    }),
    has_failed: inside.any(piece => piece.has_failed),
  }
}

pub fn sections(pieces: [Piece], section_length: Int) -> List<Section> {
  require section_length > 0

  claim every index, each in result {
    each.describes(pieces)
      and each.distances.from == index * section_length
      and each.distances.to == min(each.distances.from + section_length, pieces.size)
  }

  claim every at in 0..pieces.size {
    at / section_length < result.size and result[at / section_length].distances.has(at)
  }

  divide(pieces.size, section_length).map(distances => section(pieces, distances))
}

// Ranks the sections that failed an inspection first, and then by wear. Ties keep their order.
pub fn worst(sections: [Section]) -> List<Section> {
  claim every each in sections { result.has(each) == (each.has_failed or each.peak_wear > 0) }
  claim is_permutation(result, sections.filter(each => each.has_failed or each.peak_wear > 0))
  claim every at in 1..result.size {
    (ahead, behind) = (result[at - 1], result[at])
    if ahead.has_failed == behind.has_failed {
      ahead.peak_wear >= behind.peak_wear
    } else {
      ahead.has_failed
    }
  }

  sections
    .filter(each => each.has_failed or each.peak_wear > 0)
    .sorted_by(each => (not each.has_failed, -each.peak_wear))
}

// Ranks the sections by the wear that nobody has looked at, and then by all of their wear.
pub fn to_inspect(sections: [Section]) -> List<Section> {
  claim every each in sections { result.has(each) == (each.since_inspection > 0) }
  claim is_permutation(result, sections.filter(each => each.since_inspection > 0))
  claim every at in 1..result.size {
    (ahead, behind) = (result[at - 1], result[at])
    if ahead.since_inspection == behind.since_inspection {
      ahead.peak_wear >= behind.peak_wear
    } else {
      ahead.since_inspection > behind.since_inspection
    }
  }

  sections
    .filter(each => each.since_inspection > 0)
    .sorted_by(each => (-each.since_inspection, -each.peak_wear))
}

// `added_wear` is the most that some hauls would add to any piece of the section.
pub data BusySection { distances: Span, peak_wear: Wear, added_wear: Int }

// Ranks the sections by the wear that would be added, which is by distance, and then by their own.
pub fn busiest(sections: [Section], added: [Int]) -> List<BusySection> {
  var busy = List<BusySection>()
  for Section { distances, peak_wear, .. } in sections {
    added_wear = added[distances.from..distances.to].max() else panic("a section isn't empty")
    if added_wear != 0 { busy.push(BusySection { distances, peak_wear, added_wear }) }
  }

  busy.sort_by(each => (-each.added_wear, -each.peak_wear))
  busy
}

// However few sections the crew asks for, the first never looks better than some piece of the rope.
pub proof fn worst_hides_no_piece(pieces: [Piece], section_length: Int, at: Int) {
  require section_length > 0, 0 <= at < pieces.size, pieces[at].has_failed or pieces[at].wear > 0

  claim if worst(sections(pieces, section_length)) returns ranked {
    ranked.any(each => each.distances.has(at))
      and (ranked[0].has_failed
        or not pieces[at].has_failed and ranked[0].peak_wear >= pieces[at].wear)
  }

  all = sections(pieces, section_length)
  own = all[at / section_length]
  prove own.describes(pieces) and worst(all).has(own)
}

// Nor is the crew sent to one section while another piece has more wear that nobody has looked at.
pub proof fn to_inspect_hides_no_piece(pieces: [Piece], section_length: Int, at: Int) {
  require section_length > 0, 0 <= at < pieces.size
  require not pieces[at].has_failed, pieces[at].since_inspection > 0

  claim if to_inspect(sections(pieces, section_length)) returns ranked {
    ranked.any(each => each.distances.has(at))
      and ranked[0].since_inspection >= pieces[at].since_inspection
  }

  all = sections(pieces, section_length)
  own = all[at / section_length]
  prove own.describes(pieces) and to_inspect(all).has(own)
}
