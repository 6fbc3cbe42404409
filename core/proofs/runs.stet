// Why a list of runs has each sequence once, longest first.

part of sorting

pub proof fn run_has_sequences(sorted: Sorted, run: Run) {
  require is_run(run, sorted.members, sorted.lengths, sorted.section_size)
  claim run.count > 0, run.first + run.count <= sorted.members.size
  claim every sequence in sorted.sequences_of(run) {
    0 <= sorted.bound(run.section) <= sequence < sorted.bound(run.section + 1)
      and sorted.lengths[sequence] == run.length
  }

  claim are_in_order(sorted.sequences_of(run), sorted.lengths)
}

pub proof fn bounds_rise(sorted: Sorted, section: Int, later: Int) {
  claim if section <= later { sorted.bound(section) <= sorted.bound(later) }
}

proof fn runs_are_in_order(sorted: Sorted, runs: [Run]) {
  require sorted.are_merged(runs)
  decreases runs.size
  claim are_in_order(sorted.order_of(runs), sorted.lengths)
  claim every sequence in sorted.order_of(runs) {
    any run in runs { sorted.sequences_of(run).has(sequence) }
  }

  claim rules.items_in(sorted.order_of(runs), sorted.lengths)
    == runs.sum(run => run.length * run.count)

  if runs.last() is some(last) {
    earlier = runs[..runs.size - 1]
    runs_are_in_order(sorted, earlier)
    run_has_sequences(sorted, last)
    prove every run in earlier {
      every a in sorted.sequences_of(run) {
        every b in sorted.sequences_of(last) {
          0 <= a < sorted.lengths.size and goes_before(sorted.lengths, a, b)
        }
      }
    } by {
      run_has_sequences(sorted, run)
      bounds_rise(sorted, run.section + 1, last.section)
    }

    prove rules.items_in(sorted.sequences_of(last), sorted.lengths) == last.length * last.count
  }
}

// If runs have as many members as a range has sequences, and none from outside it, they have all.
pub proof fn runs_cover(sorted: Sorted, runs: [Run], from: Int, to: Int) {
  spec order = sorted.order_of(runs)

  require sorted.are_merged(runs),
    0 <= from,
    to <= sorted.lengths.size,
    runs.sum(run => run.count) == to - from
  require every run in runs {
    from <= sorted.bound(run.section) and sorted.bound(run.section + 1) <= to
  }

  claim are_in_order(order, sorted.lengths)
  claim every sequence in from..to { order.has(sequence) }
  claim every sequence in from..to {
    any run in runs { sorted.sequences_of(run).has(sequence) }
  }

  claim runs.sum(run => run.length * run.count) == sorted.lengths[from..to].sum()

  runs_are_in_order(sorted, runs)

  rules.each_comes_once(order, sorted.lengths, from, to)
}

pub proof fn section_is_covered(sorted: Sorted, section: Int) {
  spec (from, to) = (sorted.bound(section), sorted.bound(section + 1))

  require 0 <= section < sorted.sections.size

  claim from == section * sorted.section_size, 0 <= from < to
  claim every sequence in from..to {
    any run in sorted.sections[section] {
      sorted.sequences_of(run).has(sequence) and run.length == sorted.lengths[sequence]
    }
  }

  claim sorted.sections[section].sum(run => run.length * run.count)
    == sorted.lengths[from..to].sum()

  runs_cover(sorted, sorted.sections[section], from, to)
  prove every run in sorted.sections[section] {
    every sequence in sorted.sequences_of(run) { sorted.lengths.get(sequence) == run.length }
  }
}

// Joining the first sections' runs leaves those of one length in the order of their sections.
proof fn sections_in_turn(sorted: Sorted, count: Int) {
  spec runs = sorted.sections[..count].flat_map(section => section)

  require 0 <= count <= sorted.sections.size
  decreases count

  claim every run in runs {
    run.section < count and is_run(run, sorted.members, sorted.lengths, sorted.section_size)
  }

  claim every j in 0..runs.size {
    every i in 0..j {
      runs[i].length != runs[j].length or runs[i].section < runs[j].section
    }
  }

  claim runs.sum(run => run.count) == sorted.bound(count)

  if count > 0 { sections_in_turn(sorted, count - 1) }
}

// A run's sequences come after those of the runs before it.
pub proof fn order_has_run(sorted: Sorted, runs: [Run], index: Int) {
  spec first = runs[..index].sum(run => run.count)

  require 0 <= index < runs.size
  decreases runs.size

  claim 0 <= first
    and first + runs[index].count <= sorted.order_of(runs).size
    and every turn in first..first + runs[index].count {
      sorted.order_of(runs)[turn] == sorted.sequences_of(runs[index])[turn - first]
    }

  if index < runs.size - 1 { order_has_run(sorted, runs[..runs.size - 1], index) }
}
