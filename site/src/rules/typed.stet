// Reads the numbers that someone types for a plan, and says what's wrong with them.
import ./care { Care }
import ./diary { Day, Interval, Routine }

pub table Mistake | words: Str {
  bad_interval    | "The interval has to be a whole number from 1 to 360."
  bad_first       | "The first day has to be a whole number from 1 to 360."
  bad_last        | "The last day has to be a whole number from 1 to 360."
  backward        | "The first day can't be after the last."
}

fn number_in(text: Str) -> Int? { text.trim().to_int() }

pub fn read_day(text: Str) -> Day? {
  spec number = number_in(text) else 0
  claim if 1 <= number <= 360 { result == number } else { result is none }

  Day.of(try number_in(text))
}

pub fn read_routine(care: Care, interval: Str, first: Str, last: Str) -> Routine {
  spec gap = number_in(interval) else 0
  spec from = number_in(first) else 0
  spec to = number_in(last) else 0
  claim succeeds == (1 <= gap <= 360 and 1 <= from <= to <= 360)
  claim if succeeds {
    result.care == care and result.interval == gap and result.first == from and result.last == to
  }

  routine = Routine {
    care,
    interval: read_interval(interval) else fail Mistake.bad_interval,
    first: read_day(first) else fail Mistake.bad_first,
    last: read_day(last) else fail Mistake.bad_last,
  }

  if routine.first > routine.last { fail Mistake.backward }
  routine
}

fn read_interval(text: Str) -> Interval? { Interval.of(try number_in(text)) }
