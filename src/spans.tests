type Early = Int where 0 <= it < 12
type Step = add(Early, Early?) | remove(Early, Early?) | forget_before(Early)

expect no_end.text() == "9999-12-31T23"

fn span_of(a: Early, b: Early?) -> Span {
  other = b else return Span { first: Hour(a), last: no_end }
  Span { first: Hour(min(a, other)), last: Hour(max(a, other)) }
}

test "spans have the hours that were added and not removed, in as few runs as can be" (
  steps: List<Step>,
) {
  // The last of these stands for all later hours.
  var spans = Spans(), model = List.filled(13, false)
  for step in steps {
    (span, is_set) = match step {
      :add(a, b) => (span_of(a, b), true)
      :remove(a, b) => (span_of(a, b), false)
      :forget_before(limit) => {
        spans.forget_before(Hour(limit))
        for hour in 0..limit { model[hour] = false }
        continue
      }
    }

    if is_set { spans.add(span) } else { spans.remove(span) }
    for hour in Int(span.first)..=min(Int(span.last), 12) { model[hour] = is_set }

    for hour, is_in in model { expect spans.has(Hour(hour)) == is_in }
    expect spans.has(no_end) == model[12]
    expect spans.all.size == model.chunks_by(is_in => is_in).count(run => run[0])
  }
}

test "a span can reach the first hour and the last" {
  var spans = Spans()
  spans.add(Span { first: 0, last: no_end })
  spans.remove(Span { first: 1, last: no_end - 1 })
  expect spans.all == [Span { first: 0, last: 0 }, Span { first: no_end, last: no_end }]

  spans.remove(Span { first: 0, last: no_end })
  expect spans.all.is_empty()
}
