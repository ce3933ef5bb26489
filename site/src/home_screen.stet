// The first screen that a member sees.
import ../../src/job_types
import ./layout { Shell }

view HomeScreen() at "/" in Shell {
  live jobs = await Server.job_types.list()

  <h1>"Job types"</h1>
  <ul class="list">
    for job in @jobs { <li>{job.wording.title}</li> }
  </ul>
}
