// Merges neighboring years of experience into bands that are large enough to publish.
import ./pay { Pay, RoundedPay, UsualRange, rounded_median }

pub const min_people = 5
pub const max_years = 60

pub type Years = Int where 0 <= it <= max_years, "Enter whole years, from 0 to 60."

// What one person entered, without their name or job type.
pub data Figures { years: Years, pay: Pay }

// Both ends are included. A band of fewer than five people can't be made, saved or sent.
pub data Band {
  from: Years,
  to: Years,
  people: Size,
  median: RoundedPay,
  range: UsualRange? = none,
} where from <= to and people >= min_people

pub fn Band.covers(self, years: Int) -> Bool { @from <= years <= @to }

// Returns one job type's bands, from the least experience upward.
pub fn build(entries: [Figures]) -> List<Band> {
  claim never panics
  claim result.is_empty() == (entries.size < 5)

  // The bands cover every year once, so nobody is left out or counted twice.
  claim if not result.is_empty() { result[0].from == 0 and result[result.size - 1].to == 60 }
  claim every i in 1..result.size { result[i].from == result[i - 1].to + 1 }

  // Each has at least five people, and its figures come from just those people.
  claim every band in result { band.people >= 5 and describes(band, entries) }

  // None is wider than it has to be.
  claim every band in result { cannot_end_sooner(entries, band.from, band.to) }

  claim every band in result { band.range is none }

  if entries.size < min_people { return [] }
  var bands = List<Band>(), from: Years = 0
  for to in 0..max_years {
    invariant from <= to and headcount(entries, from, max_years) >= 5
    invariant cannot_end_sooner(entries, from, to)
    invariant every band in bands { cannot_end_sooner(entries, band.from, band.to) }
    invariant every band in bands { describes(band, entries) }

    // Looking ahead is what joins a short final band to the one before it.
    if has_enough(entries, from, to) and has_enough(entries, to + 1, max_years) {
      bands.push(summarize(entries, from, to))
      from = to + 1
    }
  }

  bands.push(summarize(entries, from, max_years))
  bands
}

pub proof fn neighbors_cover_once(row: [Band], years: Int) {
  require row.size > 0, every i in 1..row.size { row[i].from == row[i - 1].to + 1 }

  claim every j in 0..row.size {
    every i in 0..j { row[i].to < row[j].from }
  }

  claim if row[0].from <= years <= row[row.size - 1].to {
    any band in row { band.from <= years <= band.to }
  }

  if row.size > 1 { neighbors_cover_once(row[..row.size - 1], years) }
}

fn has_enough(entries: [Figures], from: Years, to: Years) -> Bool {
  entries.count(entry => from <= entry.years <= to) >= min_people
}

fn summarize(entries: [Figures], from: Years, to: Years) -> Band {
  pays = entries.filter(entry => from <= entry.years <= to).map(entry => entry.pay)
  Band { from, to, people: pays.size, median: rounded_median(pays) }
}

spec fn headcount(entries: [Figures], from: Int, to: Int) -> Int {
  entries.count(entry => from <= entry.years <= to)
}

spec fn describes(band: Band, entries: [Figures]) -> Bool {
  pays = entries.filter(entry => band.from <= entry.years <= band.to).map(entry => entry.pay)
  band.people == pays.size and band.median == rounded_median(pays)
}

// If the band ended in any earlier year, either it or all that comes after it would be short.
spec fn cannot_end_sooner(entries: [Figures], from: Int, to: Int) -> Bool {
  every year in from..to {
    headcount(entries, from, year) < 5 or headcount(entries, year + 1, 60) < 5
  }
}
