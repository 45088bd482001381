// The requests that only read, and their replies. Nothing here waits.
import ./archive { BundleId }
import ./dispatcher { Dispatcher }
import ./refusal { Refusal }
import ./replies
import ./stations { Name }
import ./units { Hour }

pub type Query =
  | status
  | bundle(BundleId)
  | published(name: Name, hour: Hour)
  | history(name: Name, hour: Hour)
  | excluded_spans(Name)
  | excluded_stations

// A reply is only worded if it can't be longer than was allowed. It's frozen so that its connection
// needs no copy.
pub type Reply = worded(Frozen<Text>) | too_long(size: Size)

pub fn answer(state: Dispatcher, query: Query, max_size: Size) -> Reply {
  match query {
    :status => :worded(Frozen.of(replies.status(state.status())))
    :bundle(id) => {
      size = replies.bundle_size(state.archive, id)
      word_if_short(size, max_size, () => replies.bundle(state.archive, state.stations, id))
    }
    :published(name, hour) =>
      :worded(Frozen.of(replies.published(state, state.subject_of(name, hour))))
    :history(name, hour) => {
      subject = state.subject_of(name, hour)
      size = replies.history_size(state, subject)
      word_if_short(size, max_size, () => replies.history(state, subject))
    }
    :excluded_spans(name) => {
      station = state.stations.id_of(name)
      size = replies.excluded_spans_size(state, station)
      word_if_short(size, max_size, () => replies.excluded_spans(state, station))
    }
    :excluded_stations => {
      size = replies.excluded_stations_size(state)
      word_if_short(size, max_size, () => replies.excluded_stations(state))
    }
  }
}

fn word_if_short(size: Size, max_size: Size, word: fn() -> Text fails Refusal) -> Reply {
  if size <= max_size { :worded(Frozen.of(word())) } else { :too_long(size) }
}
