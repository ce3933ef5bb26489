fn enter_five(edit db: State, year: Year, job_id: Str, amount: Int) {
  for years in 0..5 {
    owner = "{job_id}-{years}"
    entry = Entry { job_id, figures: Figures { years, pay: amount } }
    db.entries.insert((year, owner), Private(owner, entry))
  }
}

test "a round's results are in the order of their titles, and leave out other years' entries" {
  var db = State {}
  for (id, title) in [("1", "Typist"), ("2", "editor"), ("3", "Archivist")] {
    db.jobs.insert(id, Job { title })
  }

  enter_five(edit db, 2026, "3", 30_000)
  enter_five(edit db, 2027, "1", 40_000)
  enter_five(edit db, 2027, "2", 50_000)
  enter_five(edit db, 2028, "2", 90_000)
  shown = results_of(db, 2027, true).map(job => "{job.title} {job.bands.sum(band => band.median)}")
  expect shown == ["Archivist 0", "editor 50000", "Typist 40000"]
}
