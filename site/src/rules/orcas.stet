// When the orcas come.
import ./clock { Minute, days_of_childhood, minutes_a_day }
import ./names { WhaleId, first_calf }

pub const minutes_a_visit = 90

// The calf starts no dive this long before a visit. Her lungs bring her up from any earlier one.
pub const minutes_of_warning = 30

// The family has this many days before the first visit.
const days_of_peace = 2

// The minute at which a day's visit begins. No dawn falls in a visit, or in its warning.
pub type Arrival = Int where minutes_of_warning <= it < minutes_a_day - minutes_a_visit

const arrivals: [Arrival; 8] = [240, 780, 1320, 420, 960, 60, 600, 1140]

// The visit on the family's day with this number, counting from 1. The times are a clock's hours.
pub spec fn is_timetabled(orcas: Arrival?, day: Int) -> Bool {
  arrival = orcas else return day < 3
  day >= 3 and (arrival + 6 * 60) % 1440 == [10, 19, 4, 13, 22, 7, 16, 1][(day - 3) % 8] * 60
}

// Each calf before this one has had five days.
pub spec fn family_day(calf: WhaleId, days_lived: Int) -> Int { (calf - 4) * 5 + days_lived + 1 }

// The visit on the day that follows so many of a calf's.
pub fn arrival_after(calf: WhaleId, days_lived: Size) -> Arrival? {
  claim if calf >= 4 { is_timetabled(result, family_day(calf, days_lived)) }

  if calf == first_calf and days_lived < days_of_peace { return none }

  // Eight childhoods bring the times round again, so whole eights of them are left out.
  earlier_days = (calf - first_calf).floor_mod(arrivals.size) * days_of_childhood
  arrivals[(earlier_days + days_lived - days_of_peace).floor_mod(arrivals.size)]
}

pub fn is_visiting(orcas: Arrival?, minute: Int) -> Bool {
  claim result == (orcas is some(arrival) and 0 <= minute - arrival < 90)

  orcas is some(arrival) and arrival <= minute < arrival + minutes_a_visit
}

// They're here, or will be too soon for the calf to dive.
pub fn are_near(orcas: Arrival?, minute: Minute) -> Bool {
  claim result == (orcas is some(arrival) and -30 <= minute - arrival < 90)

  orcas is some(arrival) and arrival - minutes_of_warning <= minute < arrival + minutes_a_visit
}
