// The towns' basic and further needs, in one form. Any list that's "by need" is in this order.
import ./draft { Duty }
import ./group { Amount, Group, Name, Town, Vehicle, label_of }
import ./promises

pub data TownNeed {
  town: Name,
  name: Name?,  // none for the town's basic need
  vehicles: Amount,
  within_minutes: Amount,
  kinds: List<Name>,  // empty if any kind will do
  minutes_from: Map<Text, Amount>,
}

// Each town's basic need and then its further ones, which is the cover table's order.
pub fn needs_of(group: Group) -> List<TownNeed> {
  claim identical(result, promises.needs_of(group))

  group.towns.flat_map(needs_in)
}

fn needs_in(town: Town) -> List<TownNeed> {
  claim identical(result, promises.needs_in(town))

  basic = TownNeed {
    town: town.name,
    name: none,
    vehicles: town.vehicles,
    within_minutes: town.within_minutes,
    kinds: [],
    minutes_from: town.minutes_from,
  }

  [basic] + town.also_needs.map(further => TownNeed {
    ..basic,
    name: further.name,
    vehicles: further.vehicles,
    within_minutes: further.within_minutes,
    kinds: further.kinds,
  })
}

// Their positions, by priority. Some truck for every town comes before the right truck for one.
pub fn by_priority(needs: [TownNeed]) -> List<Size> {
  List.filled_by(needs.size, at => Size(at)).sorted_by(at => needs[at].name is not none)
}

pub fn TownNeed.label(self) -> Name { label_of(@town, @name) }

pub fn TownNeed.accepts(self, vehicle: Vehicle) -> Bool {
  @kinds.is_empty() or @kinds.has(vehicle.kind)
}

// Its kinds that no vehicle has, as listed and without repeats. One may be misspelled.
pub fn TownNeed.unknown_kinds(self, group: Group) -> List<Name> {
  claim promises.are_unknown_kinds(group, self, result)

  var unknown = List<Name>()
  for kind in @kinds {
    if not group.vehicles.any(vehicle => vehicle.kind == kind) { unknown.push_unique(kind) }
  }

  unknown
}

pub fn TownNeed.is_reached_from(self, station: Str) -> Bool {
  @minutes_from.get(station) is some(minutes) and minutes <= @within_minutes
}

pub fn TownNeed.is_served_by(self, vehicle: Vehicle, duty: Duty) -> Bool {
  @accepts(vehicle) and match duty {
    :home => @is_reached_from(vehicle.station)
    :moved(station) => @is_reached_from(station)
    :lent(_) | :uncrewed => false
  }
}

// The positions of the needs that a vehicle counts for.
pub fn served_by(needs: [TownNeed], vehicle: Vehicle, duty: Duty) -> List<Size> {
  var served = List<Size>()
  for at, need in needs {
    if need.is_served_by(vehicle, duty) { served.push(at) }
  }

  served
}
