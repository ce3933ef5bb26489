// A member's own entries in the published rounds, each beside the median of their band.
import fields
import ../../src/results { PublishedRound }

// `median` is none if their job type wasn't published that year.
pub data OwnYear { key year: Int, job_id: Text, title: Text, years: Int, pay: Int, median: Int? }

pub OwnYear is fields.Fields

pub fn own_years(rounds: [PublishedRound]) -> List<OwnYear> { rounds.filter_map(own_year) }

pub fn own_year(round: PublishedRound) -> OwnYear? {
  own = try round.own
  job = round.jobs.first_where(it => it.job_id == own.job_id)
  median =
    (job?.bands else []).first_where(band => band.covers(own.years)).map(band => Int(band.median))
  OwnYear {
    year: round.year,
    job_id: own.job_id,
    title: own.title,
    years: own.years,
    pay: own.pay,
    median,
  }
}
