// Lemmas on cutting a history that is in order of date.
part of history

proof fn adjoining_periods(whole: [Entry], first: Period, second: Period, both: Period) {
  require is_in_order(whole.map(entry => entry.date))
  require every day: Date { both.has(day) == (first.has(day) or second.has(day)) }
  require every early: Date {
    every late: Date {
      if first.has(early) and second.has(late) { early < late }
    }
  }

  claim whole.filter(entry => first.has(entry.date)) + whole.filter(entry => second.has(entry.date))
    == whole.filter(entry => both.has(entry.date))

  if whole.last() is some(last) {
    adjoining_periods(whole[..whole.size - 1], first, second, both)
    if first.has(last.date) {
      prove every entry in whole { not second.has(entry.date) }
      prove whole.filter(entry => second.has(entry.date)).is_empty()
    }
  }
}

proof fn resumes_at(whole: [Entry], period: Period, species: Species) {
  require is_in_order(whole.map(entry => entry.date)), period.until is none

  spec earlier = whole.filter(entry => period.starts_after(entry.date))
  spec later = whole.filter(entry => period.has(entry.date))
  claim is_listed_after(whole, species, false)
    == is_listed_after(later, species, is_listed_after(earlier, species, false))

  if whole.last() is some(last) {
    resumes_at(whole[..whole.size - 1], period, species)
    if period.starts_after(last.date) { prove later.is_empty() }
  }
}
