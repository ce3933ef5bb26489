// Where organizers list the job types.
import editing { Draft }
import ../../src/job_types { JobType }
import ./layout { Field }
import ./organizer_layout { OrganizerLayout }

view JobTypesScreen() at "/organize/jobs" in OrganizerLayout {
  live jobs = await Server.job_types.list()

  <title>"Job types"</title>
  <div class="columns">
    <div class="wide stack">
      if @jobs.is_empty() {
        <p class="empty">"No job types yet. Add one before you open a round."</p>
      }
      <ul class="list">
        for job in @jobs { <JobRow job={job}/> }
      </ul>
    </div>
    <NewJobForm/>
  </div>
}

view NewJobForm() {
  <form
    class="card"
    on.submit={
      _ = await Server.job_types.add(form)
      form.reset()
    }
  >
    <hgroup>
      <h2>"New job type"</h2>
      <p>"Keep them broad, since each needs five entries to be published."</p>
    </hgroup>
    <Field label="Title" name="title" required autocomplete="off"/>
    <Field label="Who it's for (optional)" name="note" autocomplete="off"/>
    <button class="primary">"Add job type"</button>
  </form>
}

view JobRow(job: JobType) {
  live title = job.wording.title
  var is_editing = false

  <li tabindex="-1">
    if @is_editing {
      <JobEditor job={job} on.close={@is_editing = false}/>
    } else {
      <div><strong>{@title}</strong><small>{job.wording.note}</small></div>
      if job.is_retired { <span class="badge">"Retired"</span> }
      <button class="ghost" aria-label="Edit {@title}" on.click={@is_editing = true}>"Edit"</button>
      verb = if job.is_retired { "Restore" } else { "Retire" }
      <button
        class="ghost"
        aria-label="{verb} {@title}"
        on.click={await Server.job_types.set_retired(job.id, not job.is_retired)}
      >
        {verb}
      </button>
    }
  </li>
}

view JobEditor(job: JobType, on.close) {
  var draft = Draft.of(job.wording)

  <form
    edits={edit @draft}
    key={job.id}
    on.submit={
      await Server.job_types.reword(job.id, form)
      on.close()
    }
  >
    <div class="fields">
      <Field label="New title" value={edit @draft.title} required autofocus/>
      <Field label="Who it's for" value={edit @draft.note}/>
    </div>
    <div class="row">
      <button class="primary">"Save"</button>
      <button type="button" on.click={on.close()}>"Cancel"</button>
    </div>
  </form>
}
