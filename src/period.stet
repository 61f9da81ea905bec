// Months, quarters and years.

pub table Frequency | per_year: Int | title: Str {
  monthly           | 12            | "Monthly"
  quarterly         | 4             | "Quarterly"
  annual            | 1             | "Annual"
}

pub type Year = Int where 0 <= it <= 9999

// `ordinal` counts periods from the start of the year 0.
pub data Period { frequency: Frequency, ordinal: Int }

pub Period is Shown {
  fn text(self) -> Text {
    year = @year().ordinal.zero_pad(4)
    number = @ordinal.floor_mod(@frequency.per_year) + 1
    match @frequency {
      :monthly => "{year}-{number.zero_pad(2)}"
      :quarterly => "{year}-Q{number}"
      :annual => year
    }
  }
}

// Reads a month such as 2025-03, or a quarter such as 2025-Q1.
pub fn Period.parse(text: Str) -> Period? {
  (year, some(rest)) = text.cut('-') else return none
  if year.size != 4 or rest.size != 2 { return none }

  frequency: Frequency = if rest.starts_with("Q") { :quarterly } else { :monthly }
  number = Int(try rest.trim_prefix("Q").parse_digits(10))
  if not (1 <= number <= frequency.per_year) { return none }
  Period { frequency, ordinal: Int(try year.parse_digits(10)) * frequency.per_year + number - 1 }
}

pub fn Period.whole_year(year: Year) -> Period { Period { frequency: :annual, ordinal: year } }

pub fn Period.year(self) -> Period {
  Period { frequency: :annual, ordinal: @ordinal.floor_div(@frequency.per_year) }
}

pub fn Period.plus(self, periods: Int) -> Period { Period { ..self, ordinal: @ordinal + periods } }

// Whether a release that's printed from `start` has this period. A year goes with its last one.
pub fn Period.is_from(self, start: Period) -> Bool {
  claim if @frequency == start.frequency { result == (@ordinal >= start.ordinal) }
  claim if @frequency is :annual {
    result == ((@ordinal + 1) * start.frequency.per_year - 1 >= start.ordinal)
  }

  @ordinal >= (if @frequency is :annual { start.year() } else { start }).ordinal
}

pub fn Period.through(self, last: Period) -> List<Period> {
  var periods = List<Period>()
  for ordinal in @ordinal..=last.ordinal { periods.push(Period { ..self, ordinal }) }
  periods
}

// Returns a year's months or quarters.
pub fn Period.split(self, frequency: Frequency) -> List<Period> {
  require @frequency is :annual

  first = Period { frequency, ordinal: @ordinal * frequency.per_year }
  first.through(first.plus(frequency.per_year - 1))
}
