// Gives a pass each sequence's starting value, and takes its result.

// It's a trait, since choosing among the cases of a variant made a pass over short keys a fifth
// slower. Each kind has just one list of its own, which is the one that the caller gets.
pub trait Ledger<R: Plain> {
  // Whether a sequence can be left without a result.
  const can_stop: Bool

  // It's only right while the sequence has no result. As a Size, the index would cost a guard for
  // each sequence.
  initial(self, sequence: Int) -> R
  store(edit self, sequence: Size, value: R)
  prefetch(self, sequence: Int)

  // What `initial` gives for each sequence, and what the caller would get if the pass ended now.
  spec initials(self) -> [R]
  spec entries(self) -> [R?]
}

// For a pass that can't stop. Each result replaces its sequence's starting value.
pub data InPlace<R: Plain> { values: List<R> }

pub InPlace<R: Plain> is Ledger<R> {
  can_stop = false
  inline fn initial(self, sequence: Int) -> R { @values[sequence] }
  inline fn store(edit self, sequence: Size, value: R) { @values[sequence] = value }
  inline fn prefetch(self, sequence: Int) { @values.prefetch(sequence) }
  spec fn initials(self) -> [R] { @values }
  spec fn entries(self) -> [R?] { @values.map(value => some(value)) }
}

// For a pass that can stop, from one starting value for all.
pub data FromOne<R: Plain> { value: R, results: List<R?> }

pub FromOne<R: Plain> is Ledger<R> {
  can_stop = true
  inline fn initial(self, _sequence: Int) -> R { @value }
  inline fn store(edit self, sequence: Size, value: R) { @results[sequence] = some(value) }
  inline fn prefetch(self, sequence: Int) { @results.prefetch(sequence) }
  spec fn initials(self) -> [R] { @results.map(_ => @value) }
  spec fn entries(self) -> [R?] { @results }
}

// For a pass that can stop, from a starting value for each sequence.
pub data FromEach<R: Plain> { values: [R], results: List<R?> }

pub FromEach<R: Plain> is Ledger<R> {
  can_stop = true
  inline fn initial(self, sequence: Int) -> R { @values[sequence] }
  inline fn store(edit self, sequence: Size, value: R) { @results[sequence] = some(value) }
  inline fn prefetch(self, sequence: Int) { @results.prefetch(sequence) }
  spec fn initials(self) -> [R] { @values }
  spec fn entries(self) -> [R?] { @results }
}

// The ledger has each of these results that isn't none, and is otherwise as it was given.
pub spec fn has_results<R: Plain, L: Ledger<R>>(ledger: L, results: [R?], given: L) -> Bool {
  has_size<R, L>(ledger, results.size)
    and has_size<R, L>(given, results.size)
    and every sequence, left in results {
      if left is not none {
        identical(ledger.entries()[sequence], left)
      } else {
        identical(ledger.entries()[sequence], given.entries()[sequence])
          and identical(ledger.initials()[sequence], given.initials()[sequence])
      }
    }
}

pub spec fn has_size<R: Plain, L: Ledger<R>>(ledger: L, count: Int) -> Bool {
  ledger.initials().size == count and ledger.entries().size == count
}
