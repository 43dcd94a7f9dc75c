// Turns a function into text, and back. README.md describes the text.

part of smooth

// These hold whatever a text says. Anyone can write a checksum, so loading checks all of it.
data SavedFunction is Json { low: F64, high: F64, pieces: List<SavedPiece>, capture: Memory? }

data SavedPiece {
  low: F64,
  high: F64,
  is_resolved: Bool,
  is_in_doubt: Bool,
  error: F64,
  coefficients: List<F64>,
}

// Returns a text from which `load` makes exactly this function.
pub fn Function.save(self) -> Text { envelope.wrap(json.encode(@saved())) }

// Fails if the text is damaged, or is of an unknown version.
pub fn load(text: Str) -> Function fails Problem {
  body = envelope.unwrap(text)
  saved = json.decode_saved<SavedFunction>(body) catch _ { fail Problem.damaged }
  saved.restored() else fail :damaged
}

fn Function.saved(self) -> SavedFunction {
  SavedFunction {
    low: @interval.low,
    high: @interval.high,
    pieces: @pieces.map(saved_piece),
    capture: @memory,
  }
}

fn saved_piece(source: Piece) -> SavedPiece {
  SavedPiece {
    low: source.interval.low,
    high: source.interval.high,
    is_resolved: source.is_resolved,
    is_in_doubt: source.is_in_doubt,
    error: source.error,
    coefficients: source.series.coefficients,
  }
}

fn SavedFunction.restored(self) -> Function? {
  whole = Interval.checked(@low, @high) catch _ { return none }
  var pieces = List<Piece>(), reached = @low
  for saved in @pieces {
    if saved.low != reached { return none }
    pieces.push(try saved.restored())
    reached = saved.high
  }

  if reached != @high { return none }
  if @capture is some(kept) and not kept.is_within(whole) { return none }
  Function { interval: whole, pieces, memory: @capture }
}

fn SavedPiece.restored(self) -> Piece? {
  if not @low < @high or @coefficients.is_empty() or @error < 0.0 { return none }
  (span, terms) = (Interval { low: @low, high: @high }, Series { coefficients: @coefficients })
  made = Piece.checked(span, terms, @error, @is_resolved) catch _ { return none }
  made.in_doubt_if(@is_in_doubt)
}
