// The hours for which the operator has excluded each station, whether it has reported or not.
import ./bundles { StationHour }
import ./spans { Span, Spans }
import ./stations { StationId }
import ./units { Hour }

pub type RejectList { pub readonly by_station: Map<StationId, Spans> = Map() }

pub fn RejectList.new() -> RejectList { RejectList {} }

pub spec fn RejectList.covers(self, subject: StationHour) -> Bool {
  @by_station.get(subject.station) is some(listed) and listed.covers(subject.hour)
}

pub spec fn is_within(subject: StationHour, station: StationId, span: Span) -> Bool {
  subject.station == station and span.first <= subject.hour <= span.last
}

pub fn RejectList.has(self, subject: StationHour) -> Bool {
  claim result == @covers(subject)

  @by_station.get(subject.station) is some(listed) and listed.has(subject.hour)
}

pub fn RejectList.add(edit self, station: StationId, span: Span) {
  claim every subject: StationHour {
    @covers(subject) == ((old self).covers(subject) or is_within(subject, station, span))
  }

  @by_station.get_or_insert(station, Spans()).add(span)
}

pub fn RejectList.remove(edit self, station: StationId, span: Span) {
  claim every subject: StationHour {
    @covers(subject) == ((old self).covers(subject) and not is_within(subject, station, span))
  }

  if edit @by_station.get(station) is some(listed) { listed.remove(span) }
}

pub fn RejectList.forget_before(edit self, limit: Hour) {
  claim every subject: StationHour {
    @covers(subject) == ((old self).covers(subject) and subject.hour >= limit)
  }

  for _, edit listed in @by_station { listed.forget_before(limit) }
}

// Earliest first.
pub fn RejectList.spans_of(self, station: StationId) -> List<Span> {
  @by_station.get(station)?.all else []
}

// Those that have a span, in the order that they registered.
pub fn RejectList.stations(self) -> List<StationId> {
  @by_station.keys().filter(station => not @by_station[station].all.is_empty()).sorted()
}
