// Why a request was refused. The client gets "ERR" and the case's name, and nothing has changed.
pub type Refusal =
  | unknown_command
  | bad_arguments  // There are too many or too few, or one is malformed or out of range.
  | name_taken     // It is or was another station's, or it's a former name in a STATION.
  | too_many_stations
  | unknown_station
  | unknown_bundle
  | already_flagged  // The bundle has a different flag.
  | strays           // The reading is too far from its estimate to be flagged as good.
  | unchecked        // No worker has flagged a bundle for that station-hour.
  | forgotten        // The operator has had the server forget that hour.
  | future_hour      // The hour is later than the next one, by the server's clock.
  | nothing_to_do    // The server handles this itself, and no client sees it.
  | no_room          // The same goes for this. A client gets `unavailable` if it stands.
