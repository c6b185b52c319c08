// How fast hair grows, and how long someone has to wait for it.
import ./length { Area, Length, Lengths }

// These are averages: about 13 mm a month on the head, and 9 mm on the face.
pub table weekly_growth(area: Area) -> Length {
  :top or :sides => 30
  :beard         => 20
}

// Whether the area will be as long as is wanted, once it has been left to grow for some weeks.
spec fn is_ready(today: Lengths, wanted: Lengths, area: Area, weeks: Int) -> Bool {
  today.at(area) + weeks * weekly_growth(area) >= wanted.at(area)
}

pub fn weeks_for_area(today: Lengths, wanted: Lengths, area: Area) -> Int {
  claim result >= 0 and is_ready(today, wanted, area, result)
  claim result == 0 or not is_ready(today, wanted, area, result - 1)

  missing = max(0, wanted.at(area) - today.at(area))
  missing.ceil_div(weekly_growth(area))
}

// The wait for the whole cut, which is 0 if it can be had today.
pub fn weeks_for_cut(today: Lengths, wanted: Lengths) -> Int {
  // Nobody comes back too early, and nobody is kept waiting for a week too long.
  claim every area: Area { is_ready(today, wanted, area, result) }
  claim result == 0 or any area: Area { not is_ready(today, wanted, area, result - 1) }

  // Nobody is promised a cut that he hasn't the hair for, or turned away from one that he has.
  claim (result == 0) == every area: Area { wanted.at(area) <= today.at(area) }

  on_head = max(weeks_for_area(today, wanted, :top), weeks_for_area(today, wanted, :sides))
  max(on_head, weeks_for_area(today, wanted, :beard))
}
