// The list of job types.
import ../../src/job_types
import ./layout { Shell }

view JobTypesScreen() at "/" in Shell {
  live jobs = await Server.job_types.list()

  <h1>"Job types"</h1>
  <ul class="list">
    for job in @jobs { <li>{job.title}</li> }
  </ul>
}
