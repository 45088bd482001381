// Runs of hours, and sets of hours that are kept as such runs.
import bytes { Bytes }
import ./units { Hour }

// A span that has no end runs to the last hour that can be written, which is 9999-12-31T23.
pub const no_end: Hour = 24 * 2_932_897 - 1

pub data Span { first: Hour, last: Hour } where first <= last
pub Span is Bytes

pub fn Span.between(first: Hour, last: Hour?) -> Span { Span { first, last: last else no_end } }

pub fn Span.has(self, hour: Hour) -> Bool { @first <= hour <= @last }

pub type Spans { pub readonly all: List<Span> = [] }
  // They're in order, and no two overlap or touch.
  claim every j in 0..@all.size {
    every i in 0..j { Int(@all[i].last) + 1 < Int(@all[j].first) }
  }

pub fn Spans.new() -> Spans { Spans {} }

pub spec fn Spans.covers(self, hour: Hour) -> Bool {
  any span in @all { span.first <= hour <= span.last }
}

pub fn Spans.has(self, hour: Hour) -> Bool {
  claim result == @covers(hour)

  at = @all.partition_point(span => span.last < hour)
  at < @all.size and @all[at].has(hour)
}

pub fn Spans.add(edit self, span: Span) {
  claim every hour: Hour { @covers(hour) == ((old self).covers(hour) or span.has(hour)) }

  // These are the ones that it overlaps or touches.
  from = @all.partition_point(other => Int(other.last) + 1 < Int(span.first))
  upto = @all.partition_point(other => Int(other.first) <= Int(span.last) + 1)
  merged = if from == upto {
    span
  } else {
    Span { first: min(span.first, @all[from].first), last: max(span.last, @all[upto - 1].last) }
  }

  @all.remove_range(from, upto)
  @all.insert(from, merged)
}

pub fn Spans.remove(edit self, span: Span) {
  claim every hour: Hour {
    @covers(hour) == ((old self).covers(hour) and not span.has(hour))
  }

  // These are the ones that it overlaps.
  from = @all.partition_point(other => other.last < span.first)
  upto = @all.partition_point(other => other.first <= span.last)
  if from == upto { return }
  first = @all[from].first
  last = @all[upto - 1].last

  @all.remove_range(from, upto)
  if span.last < last { @all.insert(from, Span { first: span.last + 1, last }) }
  if first < span.first { @all.insert(from, Span { first, last: span.first - 1 }) }

  // The later spans have only moved, to just after the ends that were kept.
  spec kept = Int(span.last < last) + Int(first < span.first)
  prove every at in upto..(old @all).size { @all[at - upto + from + kept] == (old @all)[at] }
  prove if span.last < last { @all[from + kept - 1] == Span { first: span.last + 1, last } }
}

pub fn Spans.forget_before(edit self, limit: Hour) {
  claim every hour: Hour { @covers(hour) == ((old self).covers(hour) and hour >= limit) }

  if limit > 0 { @remove(Span { first: 0, last: limit - 1 }) }
  @all.shrink_to_fit()
}
