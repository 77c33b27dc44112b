// The family's day runs from one dawn to the next, in eight watches of three hours.

pub const minutes_a_day = 1440
pub const minutes_a_watch = 180
pub const watches_a_day = 8

// Each day that we follow stands for a couple of years of the calf's growing.
pub const days_of_childhood = 5

const dawn_hour = 6

// Minutes since dawn.
pub type Minute = Int where 0 <= it < minutes_a_day
pub type Watch = Int where 0 <= it < watches_a_day

pub fn watch_at(minute: Minute) -> Watch { minute / minutes_a_watch }

// The time on a clock's face, such as "14:05".
pub fn time_of_day(minutes_since_dawn: Int) -> Text {
  minutes = (minutes_since_dawn + dawn_hour * 60).floor_mod(minutes_a_day)
  "{(minutes / 60).zero_pad(2)}:{(minutes % 60).zero_pad(2)}"
}

pub fn watch_start(watch: Watch) -> Text { time_of_day(watch * minutes_a_watch) }

expect [0, 485, 1080, 1440].map(time_of_day) == ["06:00", "14:05", "00:00", "06:00"]
expect (watch_at(179), watch_at(180), watch_at(1439)) == (0, 1, 7)
expect watch_start(7) == "03:00"
