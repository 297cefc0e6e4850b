// Why the tables give the busiest frame without being played until they all line up.
part of load

// The writes that some tables have in a frame.
spec fn total(tables: [List<Int>], frame: Int) -> Int {
  tables.sum(writes => in_frame(writes, frame))
}

spec fn in_frame(writes: [Int], frame: Int) -> Int {
  if frame < 0 or writes.is_empty() { 0 } else { writes[frame % writes.size] }
}

spec fn are_counts(tables: [List<Int>]) -> Bool {
  every writes in tables {
    writes.size > 0 and every count in writes { count >= 0 }
  }
}

spec fn all_divide(tables: [List<Int>], number: Int) -> Bool {
  every writes in tables { divides(writes.size, number) }
}

proof fn totals_repeat_after(tables: [List<Int>], span: Int, frame: Int) {
  require frame >= 0, span > 0, all_divide(tables, span)
  claim total(tables, frame) == total(tables, frame % span)

  prove every writes in tables { in_frame(writes, frame) == in_frame(writes, frame % span) } by {
    remainder_of_remainder(frame, span, writes.size)
  }
}
