// Jobs from earlier releases resume, with the same answers (rule 10 in NOTES.md).
import server/scenarios { write_file }
import ../main { with_tool }
import ./sample_jobs { expect_to_finish, steps_committed }

// The job of `with_job` after two steps, as the first release saved it, and as the last release
// without seeds did.
const first_layout = embed "../golden/first-layout/"
const before_seeds = embed "../golden/before-seeds/"

test "a job that an earlier release began goes on under keep" with scenarios {
  files = each(first_layout, before_seeds)
  with_tool(() => {
    for (name, contents) in files { write_file("job/{name}", contents) }
    expect steps_committed() == 2
    expect_to_finish()
  })
}
