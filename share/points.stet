// A difference between losses. A slope can end in a half, which this holds exactly.
pub type Points = Decimal(1)

pub fn whole(count: Int) -> Points { Points.units(count * 10) }

// It's rounded to be shown, so decide nothing by it.
pub fn average(figures: [Points]) -> Points? {
  if figures.is_empty() { none } else { figures.sum().div(figures.size, :half_up) }
}

expect average([]) is none
expect average([15, 17.5, 12]) == 14.8
expect average([11.5] + List.filled(9, whole(0))) == 1.2
expect average([-0.5, 0]) == -0.3
expect "{average([-0.5] + List.filled(10, whole(0))) else never}" == "0.0"
