// How the Dispatcher is saved and loaded. Anything new that it keeps needs a row.
part of dispatcher

pub type Row =
  | rules(Rules)
  | first_open_hour(Hour)
  | last_id(BundleId)
  | station(Station)
  | hour(hour: Hour, readings: Readings)
  | bundle(id: BundleId, bundle: Bundle)
  | flag(id: BundleId, flag: Flag)
  | short(StationHour)
  | queued(StationHour)
  | lent(id: BundleId, at: Moment)
  | overdue(BundleId)
  | span(station: StationId, span: Span)
  | excluded(hour: Hour, stations: Excluded)
  | former_name(station: StationId, name: Name)
  | name_in_bundles(station: StationId, kept: NameInBundles)
  | inherited(Inherited)

pub Row is Bytes { name_in_bundles as "past_name" }

pub Dispatcher is state_machine.InRows {
  Row = Row

  fn each_row(self, save: fn(take Row)) {
    save(:rules(@rules))
    save(:first_open_hour(@first_open_hour))
    save(:last_id(@archive.last_id))
    save(:inherited(@archive.inherited))
    for station in @stations.all { save(:station(station)) }
    for hour, readings in @hours { save(:hour(hour, readings)) }
    for id, bundle in @archive.bundles { save(:bundle(id, bundle)) }
    for id, flag in @archive.flags { save(:flag(id, flag)) }
    for subject in @backlog.short { save(:short(subject)) }
    for subject in @backlog.queue { save(:queued(subject)) }
    for id, at in @leases.lent_at { save(:lent(id, at)) }
    for id in @leases.overdue.keys() { save(:overdue(id)) }
    for hour, excluded in @excluded { save(:excluded(hour, excluded)) }
    for station, listed in @reject_list.by_station {
      for span in listed.all { save(:span(station, span)) }
    }

    for name, station in @stations.former_names { save(:former_name(station, name)) }
    for station, names in @archive.names_in_bundles {
      for kept in names { save(:name_in_bundles(station, kept)) }
    }
  }

  fn restore(edit self, row: Row) {
    match row {
      :rules(rules) => @rules = rules
      :first_open_hour(hour) => @first_open_hour = hour
      :last_id(id) => {
        @archive.restore_last_id(id)

        // The next row replaces this, unless the snapshot is from a build that had no such row.
        @archive.restore_inherited(Inherited { last_bundle: id, radius: @rules.radius })
      }
      :inherited(inherited) => @archive.restore_inherited(inherited)
      :station(station) => @stations.add(station) catch _ { panic("it was accepted before") }
      :hour(hour, readings) => @hours[hour] = readings
      :bundle(id, bundle) => @archive.restore(id, bundle)
      :flag(id, flag) => @archive.set_flag(id, flag) catch _ { panic("it was accepted before") }
      :short(subject) => @backlog.hold(subject)
      :queued(subject) => @backlog.enqueue(subject)
      :lent(id, at) => @leases.lend(id, at)
      :overdue(id) => @leases.mark_overdue(id)
      :span(station, span) => @reject_list.add(station, span)
      :excluded(hour, excluded) => @excluded[hour] = excluded
      :former_name(station, name) => @stations.restore_former_name(station, name)
      :name_in_bundles(station, kept) => @archive.restore_name(station, kept)
    }
  }
}
