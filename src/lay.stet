// How a rope lies on the winch, which ties together the two ways of naming a piece of it.
//
// - Its *mark* is how far it was from end A when the rope was new. That never changes.
// - Its *distance* is how far it is from the working end, which is the one away from the drum. The
//   crew and the winch measure that, and it changes with cuts and reversals.

pub type End = a | b

// An end of the rope as the crew sees it.
pub type Side = working | drum

// The pieces from `from` up to, but not including, `to`.
pub data Span { from: Int, to: Int } where 0 <= from < to

pub fn Span.length(self) -> Int { @to - @from }
pub fn Span.has(self, at: Int) -> Bool { @from <= at < @to }

// Returns whether each of `size` pieces is in any of the spans. Long spans cost no more than short.
pub fn covered_by(spans: [Span], size: Size) -> List<Bool> {
  require spans.all(span => span.to <= size)

  claim result.size == size
  claim every at, is_covered in result { is_covered == spans.any(span => span.has(at)) }

  // How far the longest span that begins at each piece reaches.
  var reaches = List.filled(size, 0)
  for done, span in spans {
    invariant every earlier in spans[..done] { earlier.to <= reaches[earlier.from] }
    invariant every from, reach in reaches {
      reach == 0 or spans.any(each => each.from == from and each.to == reach)
    }

    reaches[span.from] = max(reaches[span.from], span.to)
  }

  var covered = List<Bool>(), furthest = 0
  for at, reach in reaches {
    invariant every from in 0..at { reaches[from] <= furthest }
    invariant furthest == 0 or any from in 0..at { reaches[from] == furthest }

    furthest = max(furthest, reach)
    covered.push(at < furthest)
  }

  covered
}

// `kept` has the marks that haven't been cut off.
pub data Lay { kept: Span, working_end: End }

pub fn Lay.length(self) -> Int { @kept.length() }

pub fn Lay.mark_at(self, distance: Int) -> Int {
  require 0 <= distance < @length()

  claim @kept.has(result)

  match @working_end {
    :a => @kept.from + distance
    :b => @kept.to - 1 - distance
  }
}

pub fn Lay.distance_of(self, mark: Int) -> Int {
  require @kept.has(mark)

  claim 0 <= result < @length() and @mark_at(result) == mark

  match @working_end {
    :a => mark - @kept.from
    :b => @kept.to - 1 - mark
  }
}

// Returns the marks of the pieces at these distances.
pub fn Lay.marks_of(self, distances: Span) -> Span {
  require distances.to <= @length()

  claim result.length() == distances.length()
  claim @kept.from <= result.from and result.to <= @kept.to
  claim every distance in 0..@length() { result.has(@mark_at(distance)) == distances.has(distance) }

  (first, last) = (@mark_at(distances.from), @mark_at(distances.to - 1))
  Span { from: min(first, last), to: max(first, last) + 1 }
}

pub fn Lay.reversed(self) -> Lay {
  claim result.kept == @kept

  // Each piece is now as far from the working end as it was from the drum end.
  claim every distance in 0..@length() {
    result.mark_at(distance) == @mark_at(@length() - 1 - distance)
  }

  Lay { kept: @kept, working_end: if @working_end is :a { :b } else { :a } }
}

// Returns the lay after a cut, and the marks that were cut off.
pub fn Lay.split(self, side: Side, length: Int) -> (Lay, Span) {
  require 0 < length < @length()

  claim result.1.length() == length and result.0.length() == @length() - length

  // Each piece ends up in just one of the two.
  claim every mark: Int {
    @kept.has(mark) == (result.0.kept.has(mark) or result.1.has(mark))
      and not (result.0.kept.has(mark) and result.1.has(mark))
  }

  // A cut at the working end brings each piece that much nearer. One at the drum moves none.
  claim every distance in 0..@length() - length {
    result.0.mark_at(distance) == @mark_at(distance + if side is :working { length } else { 0 })
  }

  Span { from, to } = @kept
  is_at_end_a = (side is :working) == (@working_end is :a)
  if is_at_end_a {
    (Lay { ..self, kept: Span { from: from + length, to } }, Span { from, to: from + length })
  } else {
    (Lay { ..self, kept: Span { from, to: to - length } }, Span { from: to - length, to })
  }
}

// Like `split`, but a trim of nothing makes no offcut.
pub spec fn Lay.trimmed(self, side: Side, length: Int) -> (Lay, [Span]) {
  require 0 <= length < @length()

  if length == 0 { return (self, []) }
  (lay, offcut) = @split(side, length)
  (lay, [offcut])
}
