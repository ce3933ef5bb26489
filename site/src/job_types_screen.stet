// The list of job types.
import ../../src/job_types
import ./layout { Layout }

view JobTypesScreen() at "/" in Layout {
  live jobs = await Server.job_types.list()

  <header>
    <h1>"Job types"</h1>
    <button on.click={Server.sign_out("/")}>"Sign out"</button>
  </header>
  <ul class="list">
    for job in @jobs { <li>{job.title}</li> }
  </ul>
}
