// Finds a destination that later steps would leave in pieces. The cost goes by the number of steps,
// and not by the fields' sizes, since an empty batch may have fields that no memory could hold.
//
// An edge is the offset of a destination's first byte, or of the byte after its last. The same
// steps write every byte from one edge up to the next, so only the edges need to be looked at.

import ./field { Field }
import ./step { Step, is_partly_written, is_written }

// Comparing every pair of steps needs no memory, but takes time in the square of their number. This
// is enough for an everyday posting, and keeps it to 64 pairs. Any limit gives the same answers.
const max_steps_to_pair = 8

// Whether the later steps write some of the bytes of this one's destination, but not all.
pub spec fn is_partly_overwritten(steps: [Step], at: Int) -> Bool {
  0 <= at < steps.size and is_partly_written(steps[at + 1..], steps[at].destination)
}

// Whether that's so of none of the first `count` steps.
pub spec fn none_partly_overwritten(steps: [Step], count: Int) -> Bool {
  every at in 0..count { not is_partly_overwritten(steps, at) }
}

// Returns the position of the lowest step that's partly overwritten.
pub fn find_partly_overwritten(steps: [Step]) -> Int? {
  proved require every step in steps { step.destination.is_inside(Int.max_value()) }
  claim if result is some(at) { is_partly_overwritten(steps, at) }
  claim none_partly_overwritten(steps, result else steps.size)

  // An everyday posting needs no memory for this, which matters if it's made a record at a time.
  if steps.size <= max_steps_to_pair
      and steps.all(a => steps.all(b => are_same_or_apart(a.destination, b.destination))) {
    return none
  }

  edges = edges_of(steps)
  var marks = List.filled(edges.size, 0)
  var lowest: Int? = none
  for at, step in reverse steps {
    // The marked edges are those whose bytes the later steps write.
    invariant marks.size == edges.size and are_marks(marks)
    invariant every index, edge in edges {
      is_marked(marks, index) == is_written(steps[at..], edge)
    }

    invariant if lowest is some(found) { at <= found and is_partly_overwritten(steps, found) }
    invariant every done in at..(lowest else steps.size) { not is_partly_overwritten(steps, done) }

    field = step.destination
    first = edges.partition_point(edge => edge < field.offset)
    end = edges.partition_point(edge => edge < field.offset + field.size())
    proof edges_decide(steps, at, edges, first, end)
    if mark(edit marks, first, end) { lowest = at }
  }

  lowest
}

fn are_same_or_apart(a: Field, b: Field) -> Bool {
  proved require a.is_inside(Int.max_value()), b.is_inside(Int.max_value())

  a.offset + a.size() <= b.offset
    or b.offset + b.size() <= a.offset
    or (a.offset == b.offset and a.size() == b.size())
}

spec fn has_edges_of(edges: [Int], steps: [Step]) -> Bool {
  every step in steps {
    field = step.destination
    edges.has(field.offset) and edges.has(field.end())
  }
}

// They're in order, and may repeat.
fn edges_of(steps: [Step]) -> List<Int> {
  proved require every step in steps { step.destination.is_inside(Int.max_value()) }
  claim result.is_sorted() and has_edges_of(result, steps)

  var edges = List<Int>()
  edges.reserve(2 * steps.size)
  for step in steps {
    edges.push(step.destination.offset)
    edges.push(step.destination.offset + step.destination.size())
  }

  edges.sort()
  edges
}

// An edge is marked by giving it the position of a later one. All the edges up to that one are
// marked too, so a search can skip them.
spec fn is_marked(marks: [Int], index: Int) -> Bool { (marks.get(index) else index) > index }

spec fn are_marks(marks: [Int]) -> Bool {
  every index, next in marks {
    every skipped in index..next { is_marked(marks, skipped) }
  }
}

// Marks the edges from `first` up to `end`, and returns whether some but not all were marked
// before. Each skip that's taken is made longer, which keeps n calls to about n log n skips in all.
fn mark(edit marks: [Int], first: Int, end: Int) -> Bool {
  proved require are_marks(marks), 0 <= first, end <= marks.size
  claim are_marks(marks)
  claim every index in 0..marks.size {
    is_marked(marks, index) == (is_marked(old marks, index) or first <= index < end)
  }

  claim result == is_mixed(old marks, first, end)

  var index = first, has_marked = false, has_unmarked = false
  while index < end {
    invariant every other in 0..marks.size {
      marks[other] == (old marks)[other]
        or (first <= other < min(index, end) and marks[other] == end)
    }

    invariant every done in first..min(index, end) { is_marked(marks, done) }
    invariant has_marked == any done in first..min(index, end) { is_marked(old marks, done) }
    invariant has_unmarked == any done in first..min(index, end) { not is_marked(old marks, done) }

    next = marks[index]
    if next > index { has_marked = true } else { has_unmarked = true }
    marks[index] = max(next, end)
    index = max(next, index + 1)
  }

  has_marked and has_unmarked
}

spec fn is_mixed(marks: [Int], first: Int, end: Int) -> Bool {
  (any index in first..end { is_marked(marks, index) })
    and any index in first..end { not is_marked(marks, index) }
}

// The edges from `first` up to `end` are those in the step's destination, and tell all about it.
proof fn edges_decide(steps: [Step], at: Int, edges: [Int], first: Int, end: Int) {
  require 0 <= at < steps.size, has_edges_of(edges, steps), 0 <= first, end <= edges.size
  require every index, edge in edges {
    steps[at].destination.covers(edge) == (first <= index < end)
  }

  spec later = steps[at + 1..]
  claim is_partly_overwritten(steps, at)
    == ((any index in first..end { is_written(later, edges[index]) })
      and any index in first..end { not is_written(later, edges[index]) })

  field = steps[at].destination
  prove every offset in field.offset..field.end() {
    any index in first..end { is_written(later, edges[index]) == is_written(later, offset) }
  } by {
    byte_is_like_an_edge(steps, at, edges, offset)
  }
}

// A byte of a destination is overwritten just when the edge at or before it is.
proof fn byte_is_like_an_edge(steps: [Step], at: Int, edges: [Int], offset: Int) {
  require 0 <= at < steps.size, has_edges_of(edges, steps), steps[at].destination.covers(offset)
  decreases offset - steps[at].destination.offset

  spec later = steps[at + 1..]
  claim any edge in edges {
    steps[at].destination.covers(edge) and is_written(later, edge) == is_written(later, offset)
  }

  // No destination begins or ends between this byte and the one before, unless it's an edge.
  if not edges.has(offset) { byte_is_like_an_edge(steps, at, edges, offset - 1) }
}
