// Work that's drawn for the tests which compare the arithmetic with a slow model.
import ./work { Work, with_nights, work_in }

// A day of March that's in the spring term.
pub type Day = Int where 1 <= it <= 26

// No group takes Latin.
pub type Course = art | biology | english | latin

pub type Portion = Int where 0 <= it <= 20
pub type Rest = Int where 0 <= it <= 300

// `rest` is what's left of the total after the setting.
pub data Drawn { course: Course, dates: (Day, Day), setting: (Day, Portion)?, rest: Rest }
pub type Several = List<Drawn> where it.size <= 6

pub fn Drawn.work(self) -> Work {
  (start, due) = (min(@dates.0, @dates.1), max(@dates.0, @dates.1))
  (day, minutes) = @setting else return work_in(@course.name, start, due, max(1, @rest))
  unset = work_in(@course.name, start, due, max(1, minutes + @rest))
  with_nights(unset, [(Int(day), Int(minutes))])
}
