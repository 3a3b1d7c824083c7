// Compares the logbook with a model that handles the rope as the crew does. It's a list that's
// really cut and turned round, and is wound past the pulleys one piece at a time.
import ./entries { Cut, Layout, Refit }
import ./haul { Reading }
import ./hauling { add_haul }
import ./lay { Side }
import ./lookups { find_rope }
import ./rigging { Pulley, WearRow, WearTable }
import ./rope { Verdict }
import ./units { FineMetres, Kilonewtons, metres }

const new_length = 16

type Spot = Int where 0 <= it <= new_length
type Short = Int where 1 <= it <= 4
type Trim = Int where 0 <= it <= 4
type Factor = Int where 1 <= it <= 3

table Load | kn: Int | cost: Int {
  slack    | 5       | 0
  working  | 20      | 1
  heavy    | 150     | 4
}

// How far the winch's counter is from a whole piece.
table Sway   | millimetres: Int {
  still      | 0
  under_half | 49
  over_half  | 51
  most       | 99
}

data Block { out: Spot, is_small: Bool }
data Sample { out: Spot, sway: Sway, load: Load }
data Trims { working: Trim, drum: Trim, reverses: Bool } where working > 0 or drum > 0 or reverses

type Step =
  | haul(Sample, Sample, Sample)
  | cut(Side, Short)
  | reversal
  | layout(Block, Block)
  | wear_table(Factor)
  | inspection(Spot, Short, Verdict)
  | refit(Trims)

data Strand { mark: Int, wear: Int = 0, unseen: Int = 0, has_failed: Bool = false }

// `strands` begins at the working end. A small block wears the rope twice as fast as a large one.
type Model {
  strands: List<Strand> = List.filled_by(new_length, mark => Strand { mark }),
  removed: List<Strand> = [],
  blocks: List<Block> = [Block { out: 2, is_small: false }],
  factor: Int = 1,
}

fn Sample.millimetres(self) -> Int { @out * 100 + @sway.millimetres }

// Where the rope is taken to be at a reading, in pieces.
data Stop { out: Int, load: Load }

fn stops(samples: [Sample]) -> List<Stop> {
  var found = List<Stop>(), counted = samples[0].millimetres()
  for sample in samples {
    if (sample.millimetres() - counted).abs() >= 100 { counted = sample.millimetres() }
    found.push(Stop {
      out: counted / 100 + if counted % 100 > 50 { 1 } else { 0 },
      load: sample.load,
    })
  }

  found
}

fn Model.wind(edit self, from: Stop, to: Stop) {
  cost = max(from.load.cost, to.load.cost) * @factor
  var out = from.out
  while out != to.out {
    next = if out < to.out { out + 1 } else { out - 1 }
    for index, edit strand in @strands {
      for block in @blocks {
        if (out - index > block.out) == (next - index > block.out) { continue }
        wear = if block.is_small { 2 * cost } else { cost }
        strand.wear += wear
        strand.unseen += wear
      }
    }

    out = next
  }
}

// Returns false if the step can't be done to this rope.
fn Model.take_step(edit self, step: Step) -> Bool {
  match step {
    :haul(a, b, c) => {
      path = stops([a, b, c])
      if path.any(stop => stop.out > @strands.size) { return false }
      @wind(path[0], path[1])
      @wind(path[1], path[2])
    }
    :cut(side, length) => {
      if length >= @strands.size { return false }
      for _ in 0..length {
        @removed.push(@strands.remove(if side is :working { 0 } else { @strands.size - 1 }))
      }
    }
    :reversal => @strands.reverse()
    :layout(a, b) => @blocks = [a, b]
    :wear_table(factor) => @factor = factor
    :inspection(from, length, verdict) => {
      if from + length > @strands.size { return false }
      for at in from..from + length {
        @strands[at].unseen = 0
        if verdict is :failed { @strands[at].has_failed = true }
      }
    }
    :refit(trims) => {
      if trims.working + trims.drum >= @strands.size { return false }
      for _ in 0..trims.working { @removed.push(@strands.remove(0)) }
      for _ in 0..trims.drum { @removed.push(@strands.remove(@strands.size - 1)) }
      if trims.reverses { @strands.reverse() }
    }
  }

  true
}

fn pulley(block: Block) -> Pulley {
  diameter_mm = if block.is_small { 200 } else { 500 }
  Pulley { name: "block", from_drum_m: metres(block.out), diameter_mm }
}

fn wear_table(factor: Factor) -> WearTable {
  rows = [Load.working, Load.heavy].flat_map(load => [
    WearRow { pulleys_up_to_mm: 500, from_kn: Kilonewtons(load.kn), wear: load.cost * factor },
    WearRow { pulleys_up_to_mm: 200, from_kn: Kilonewtons(load.kn), wear: 2 * load.cost * factor },
  ])

  WearTable { rows, discard_at: 100 }
}

fn reading(sample: Sample) -> Reading {
  Reading {
    paid_out_m: FineMetres.units(sample.millimetres()),
    tension_kn: Kilonewtons(sample.load.kn),
  }
}

const evening = Moment.epoch() + 1000h

fn installed() -> State {
  var state = State {}
  rigging = Rigging { pulleys: Model {}.blocks.map(pulley), wear_table: wear_table(1) }
  stamp = Stamp { by: "hemi", at: Moment.epoch(), now: evening }
  install(edit state, "main", stamp, metres(new_length), rigging)
  state
}

// Posts a step as having happened in that minute.
fn post(edit state: State, minute: Int, step: Step) {
  at = Moment.epoch() + 1m * minute
  event: Event = match step {
    :haul(a, b, c) => {
      _ = add_haul(edit state, "main", at, [a, b, c].map(reading), evening)
      return
    }
    :cut(end, length) => :cut(Cut { end, length_m: metres(length) })
    :reversal => :reversal
    :layout(a, b) => :layout(Layout { pulleys: [a, b].map(pulley) })
    :wear_table(factor) => :wear_table(wear_table(factor))
    :inspection(from, length, verdict) => :inspection(Inspection {
      from_m: metres(from),
      to_m: metres(from + length),
      verdict,
      note: "",
    })
    :refit(trims) => :refit(Refit {
      trim_working_m: metres(trims.working),
      trim_drum_m: metres(trims.drum),
      reversed: trims.reverses,
    })
  }

  enter(edit state, "main", Stamp { by: "hemi", at, now: evening }, event)
}

fn strands(state: State) -> List<Strand> {
  rope = find_rope(state, "main")
  pieces = rope.laid_out()
  List.filled_by(pieces.size, at => Strand {
    mark: rope.lay.mark_at(at),
    wear: pieces[at].wear,
    unseen: pieces[at].since_inspection,
    has_failed: pieces[at].has_failed,
  })
}

test "steps that are posted in order agree with the model" (steps: List<Step>) {
  var state = installed(), model = Model {}
  for minute, step in steps {
    if model.take_step(step) {
      post(edit state, minute, step)
    } else {
      expect post(edit state, minute, step) fails Refusal(refusal)
        and refusal.explained().status == 409
    }

    expect strands(state) == model.strands
    expect find_rope(state, "main").removed_length() == model.removed.size
  }
}

// Each step that's marked late waits until the end, and a late entry holds up those behind it.
test "however late things are posted, no wear is missed" (steps: List<(Step, Bool)>) {
  var state = installed(), model = Model {}, waiting = List<(Int, Step)>(), is_log_behind = false
  for minute, (step, is_late) in steps {
    if not model.take_step(step) { continue }
    if step is not :haul(_, _, _) and (is_late or is_log_behind) {
      is_log_behind = true
      waiting.push((minute, step))
    } else if is_late {
      waiting.push((minute, step))
    } else {
      post(edit state, minute, step)
    }
  }

  for (minute, step) in waiting { post(edit state, minute, step) }

  found = strands(state)
  expect found.size == model.strands.size
  for at, real in model.strands {
    expect found[at].mark == real.mark and found[at].has_failed == real.has_failed
    expect found[at].wear >= real.wear and found[at].unseen == real.unseen

    // Only a late entry can leave a piece with more than its due.
    if not is_log_behind { expect found[at].wear == real.wear }
  }
}

data Dated { minute: Int, step: Step }

fn Step.is_haul(self) -> Bool { self is :haul(_, _, _) }

// Returns every strand by its mark, with the offcuts, as it would be if these steps were taken in
// order of time. That's none if one of them couldn't be.
fn in_order_of_time(steps: [Dated]) -> List<Strand>? {
  var model = Model {}
  for dated in steps.sorted_by(dated => (dated.minute, dated.step.is_haul())) {
    if not model.take_step(dated.step) { return none }
  }

  (model.strands + model.removed).sorted_by(strand => strand.mark)
}

// A haul is dated this many minutes from the log's last entry, so that it often falls among the
// entries, ties with one, or is ahead of the next. An entry is at the last one's minute or the
// next.
type Offset = Int where -3 <= it <= 4
type Posts = List<(Step, Offset)> where it.size <= 24

// Posts each step, and gives `check` the state and the true strands after each that's accepted.
fn post_each(posts: Posts, check: fn(State, Step, [Strand])) {
  var state = installed(), accepted = List<Dated>(), log_minute = 3
  for (step, offset) in posts {
    minute = log_minute + if step.is_haul() { offset } else { offset.floor_mod(2) }
    is_repeat = accepted.any(earlier => {
      earlier.minute == minute
        and (earlier.step == step or earlier.step.is_haul() and step.is_haul())
    })

    if is_repeat { continue }
    real = in_order_of_time(accepted + [Dated { minute, step }]) else {
      expect post(edit state, minute, step) fails Refusal(refusal)
        and refusal.explained().status == 409
      continue
    }

    post(edit state, minute, step)
    accepted.push(Dated { minute, step })
    if not step.is_haul() { log_minute = minute }
    check(state, step, real)
  }
}

test "the wear since an inspection doesn't depend on the order of posting" (posts: Posts) {
  post_each(posts, (state, _, real) => {
    pieces = find_rope(state, "main").pieces
    expect pieces.map(piece => piece.since_inspection) == real.map(strand => strand.unseen)
  })
}

test "a haul adds its full wear, and an entry raises wear just to what's true" (posts: Posts) {
  var shown = List.filled(new_length, 0), real_before = List.filled(new_length, 0)
  post_each(posts, (state, step, real) => {
    for mark, strand in real {
      shown[mark] = if step.is_haul() {
        shown[mark] + strand.wear - real_before[mark]
      } else {
        max(shown[mark], strand.wear)
      }

      real_before[mark] = strand.wear
    }

    expect find_rope(state, "main").pieces.map(piece => piece.wear) == shown
  })
}

test "a rebuild of the log finds each piece's true wear" (posts: Posts) {
  post_each(posts, (state, _, real) => {
    pieces = upgrade.rebuild(state, "main")
    expect pieces.map(piece => piece.wear) == real.map(strand => strand.wear)
    expect pieces.map(piece => piece.since_inspection) == real.map(strand => strand.unseen)
  })
}
