// A difference between losses. A slope can end in a half, which this holds exactly.
pub type Points = Decimal(1)

pub fn whole(count: Int) -> Points { Points.units(count * 10) }
