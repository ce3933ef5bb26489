// A member's own entries in the published rounds, each beside their band's median and range.
import fields
import ../../share/pay { UsualRange }
import ../../src/results { PublishedRound }
import ./job_round

// `median` is none if their job type wasn't published that year.
pub data OwnYear {
  key year: Int,
  job_id: Text,
  title: Text,
  years: Int,
  pay: Int,
  median: Int?,
  range: UsualRange?,
}

pub OwnYear is fields.Fields

pub fn own_years(rounds: [PublishedRound]) -> List<OwnYear> { rounds.filter_map(own_year) }

pub fn own_year(round: PublishedRound) -> OwnYear? {
  claim result?.years == round.own?.years and result?.pay == round.own?.pay

  // The median and the range are those of one band of their own job type, which covers their years.
  claim if round.own is some(entry) and result?.median is some(median) {
    any job in round.jobs {
      job.job_id == entry.job_id and any theirs in job.bands {
        theirs.from <= entry.years <= theirs.to
          and theirs.median == median
          and theirs.range == result?.range
      }
    }
  }

  claim if result?.median is none { result?.range is none }

  // It's left out only if there's no such band.
  claim if round.own is some(entry) and result?.median is none {
    every job in round.jobs {
      job.job_id != entry.job_id
        or every theirs in job.bands { not (theirs.from <= entry.years <= theirs.to) }
    }
  }

  own = try round.own
  band = job_round.all_in(round).filter_map(job => job.own_band()).first()
  OwnYear {
    year: round.year,
    job_id: own.job_id,
    title: own.title,
    years: own.years,
    pay: own.pay,
    median: band.map(it => Int(it.median)),
    range: band?.range,
  }
}
