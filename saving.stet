// Turns a function into text, and back. README.md describes the text.

part of smooth

// These hold whatever a text says. Anyone can write a checksum, so loading checks all of it.
data SavedFunction is Json { low: F64, high: F64, pieces: List<SavedPiece>, capture: Memory? }

data SavedPiece {
  low: F64,
  high: F64,
  is_resolved: Bool,
  is_in_doubt: Bool,
  error: F64,
  coefficients: List<F64>,
}

// Returns a text from which `load` makes exactly this function.
pub fn Function.save(self) -> Text { envelope.wrap(@encode()) }

// Fails if the text is damaged, or is of an unknown version.
pub fn load(text: Str) -> Function fails Problem { decode(envelope.unwrap(text)) }

// Every bit of a function comes back from the body of its text.
pub proof fn body_reads_back(f: Function) {
  claim if decode(f.encode()) returns loaded { identical(loaded, f) }
}

fn Function.encode(self) -> Text { json.encode(@saved()) }

fn decode(body: Str) -> Function fails Problem {
  saved = json.decode_saved<SavedFunction>(body) catch _ { fail Problem.damaged }
  saved.restored() else fail :damaged
}

fn Function.saved(self) -> SavedFunction {
  claim result.describes(self)

  SavedFunction {
    low: @interval.low,
    high: @interval.high,
    pieces: @pieces.map(saved_piece),
    capture: @memory,
  }
}

fn saved_piece(source: Piece) -> SavedPiece {
  SavedPiece {
    low: source.interval.low,
    high: source.interval.high,
    is_resolved: source.is_resolved,
    is_in_doubt: source.is_in_doubt,
    error: source.error,
    coefficients: source.series.coefficients,
  }
}

fn SavedFunction.restored(self) -> Function? {
  claim if result is some(made) { @describes(made) }

  whole = Interval.checked(@low, @high) catch _ { return none }
  var pieces = List<Piece>(), reached = @low
  for saved in @pieces {
    invariant reaches(intervals_of(pieces), @low, reached)

    if saved.low != reached { return none }
    pieces.push(try saved.restored())
    reached = saved.high
  }

  if reached != @high { return none }
  if @capture is some(kept) and not kept.is_within(whole) { return none }
  Function { interval: whole, pieces, memory: @capture }
}

fn SavedPiece.restored(self) -> Piece? {
  claim if result is some(made) { @describes(made) }

  if not @low < @high or @coefficients.is_empty() or @error < 0.0 { return none }
  (span, terms) = (Interval { low: @low, high: @high }, Series { coefficients: @coefficients })
  made = Piece.checked(span, terms, @error, @is_resolved) catch _ { return none }
  made.in_doubt_if(@is_in_doubt)
}

spec fn SavedFunction.describes(self, f: Function) -> Bool {
  identical((@low, @high), (f.interval.low, f.interval.high))
    and identical(@capture, f.memory)
    and @pieces.size == f.pieces.size
    and every i, source in f.pieces { @pieces[i].describes(source) }
}

spec fn SavedPiece.describes(self, source: Piece) -> Bool {
  identical((@low, @high, @error), (source.interval.low, source.interval.high, source.error))
    and (@is_resolved, @is_in_doubt) == (source.is_resolved, source.is_in_doubt)
    and identical(@coefficients, source.series.coefficients)
}
