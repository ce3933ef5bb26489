// A member's own entries in the published rounds, each beside the median of their band.
import fields
import ../../src/results { PublishedRound }
import ./job_round

// `median` is none if their job type wasn't published that year.
pub data OwnYear { key year: Int, job_id: Text, title: Text, years: Int, pay: Int, median: Int? }

pub OwnYear is fields.Fields

pub fn own_years(rounds: [PublishedRound]) -> List<OwnYear> { rounds.filter_map(own_year) }

pub fn own_year(round: PublishedRound) -> OwnYear? {
  own = try round.own
  band = job_round.all_in(round).filter_map(job => job.own_band()).first()
  OwnYear {
    year: round.year,
    job_id: own.job_id,
    title: own.title,
    years: own.years,
    pay: own.pay,
    median: band.map(it => Int(it.median)),
  }
}
