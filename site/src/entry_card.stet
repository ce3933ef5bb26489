// A member's own entry, and the forms that add and change it. Those say `data-never-store`, so that
// a half-typed salary isn't left on a shared computer.
import calls
import editing { Draft }
import widgets/dialog
import ../../share/currency
import ../../src/entries { Entry, OpenRound }
import ../../src/job_types { JobType }
import ./discretion
import ./privacy_warning { PrivacyWarning }
import ./wording

pub view EntryCard(round: OpenRound, jobs: List<JobType>) {
  if round.entry is some(entry) {
    <SavedEntry round={round} entry={entry} jobs={jobs}/>
  } else if jobs.all(job => job.is_retired) {
    <p class="empty">"You can enter as soon as an organizer has listed the job types."</p>
  } else {
    <NewEntryForm round={round} jobs={jobs.filter(job => not job.is_retired)}/>
  }
}

view NewEntryForm(round: OpenRound, jobs: List<JobType>) {
  var draft = Draft<Entry>.blank()

  <form
    class="card"
    data-never-store=""
    edits={edit @draft}
    key={round.year}
    on.submit={
      await Server.entries.add(round.year, round.currency, form, call_offs: round.call_offs)
    }
  >
    <h2>"Add your pay to the pool"</h2>
    <EntryFields entry={edit @draft} jobs={jobs} currency_code={round.currency.code}/>
    <PrivacyWarning/>
    <footer><button class="primary">"Add my entry"</button></footer>
  </form>
}

view SavedEntry(round: OpenRound, entry: Entry, jobs: List<JobType>) {
  live decision = calls.deciding_on(entry)
  live title = jobs.first_where(job => job.id == entry.job_id)?.wording.title else ""
  live amount: Text = if discretion.is_pay_hidden {
    "Hidden"
  } else {
    wording.money(entry.pay, round.currency)
  }

  var is_editing = false

  fn withdraw() {
    if await dialog.confirm(
      "Withdraw your entry?",
      detail: "You can enter again until the round closes.",
      accept: "Withdraw it",
      is_destructive: true,
    ) {
      await Server.entries.withdraw(round.year, @decision.seen, call_offs: round.call_offs)
    }
  }

  if @is_editing {
    <EntryEditor round={round} entry={entry} jobs={jobs} on.close={@is_editing = false}/>
  } else {
    <div class="card stack">
      <div class="row">
        <h2>"Your entry: {@title}"</h2><span class="status success">"In the pool"</span>
      </div>
      <dl class="stats">
        <div><dt>"Experience"</dt><dd>{wording.years(entry.years)}</dd></div>
        <div><dt>"Annual pay"</dt><dd>{@amount}</dd></div>
      </dl>
      <p class="muted">"Thank you. You can change or withdraw this until the round closes."</p>
      <div class="row">
        <button on.click={@is_editing = true}>"Change"</button>
        <button class="ghost" on.click={await withdraw()}>"Withdraw"</button>
      </div>
    </div>
  }
}

view EntryEditor(round: OpenRound, entry: Entry, jobs: List<JobType>, on.close) {
  var draft = Draft.of(entry)
  live offered = jobs.filter(job => not job.is_retired or job.id == entry.job_id)

  <form
    class="card"
    data-never-store=""
    edits={edit @draft}
    key={round.year}
    on.submit={
      await Server.entries.change(round.year, form, call_offs: round.call_offs)
      on.close()
    }
  >
    <h2>"Change your entry"</h2>
    <EntryFields entry={edit @draft} jobs={@offered} currency_code={round.currency.code}/>
    <footer>
      <button type="button" on.click={on.close()}>"Cancel"</button>
      <button class="primary">"Save"</button>
    </footer>
  </form>
}

view EntryFields(edit entry: Draft<Entry>, jobs: List<JobType>, currency_code: Str) {
  live chosen = jobs.first_where(job => job.id == @entry.job_id.text())

  <div>
    <label>
      "Job type"
      <select aria-label="Job type" value={edit @entry.job_id} required>
        <option value="">"Choose one"</option>
        for job in jobs { <option value={job.id}>{job.wording.title}</option> }
      </select>
      <small>
        {@chosen?.wording.note else "Pick the one that's closest to most of your work."}
      </small>
    </label>
  </div>
  <div class="fields">
    <HintedField
      label="Years of experience"
      hint="Whole years in the profession"
      value={edit @entry.years}
    />
    <HintedField
      label="Annual pay"
      hint="In {currency_code}, before tax, as if full time"
      value={edit @entry.pay}
      form-problem={
        if currency.is_marked_in(@entry.pay.text()) {
          "Enter a whole number, and leave out the currency sign."
        }
      }
    />
  </div>
}

view HintedField(label: Str, hint: Str, ...input) {
  <div>
    <label>
      {label} <input
        aria-label={label}
        inputmode="numeric"
        autocomplete="off"
        required
        ...
      /> <small>{hint}</small>
    </label>
  </div>
}
