import server/scenarios { served_routes }
import ./main { play }

const proved_here = """
  account/me job_types/list entries/current entries/turnout results/archive rounds/schedule
  entries/add entries/change entries/withdraw
  job_types/add job_types/reword job_types/set_retired
  rounds/open rounds/move_deadline rounds/close rounds/call_off
  people/let_in people/turn_away people/withdraw people/set_role people/set_disabled people/remove
  """

// A proof can't call these, so they're left to access.tests.
const only_tested = """
  people/list people/count_newcomers people/invite
  account/join account/sign_in account/change_password reset/send_link reset/set_password
  sign_out session live
  """

// If this names a new export, give that a proof in secrecy.stet, and then list it above.
test "no export has been overlooked" with scenarios {
  play(() => {
    served =
      served_routes().filter_map(((_, path)) => path.strip_prefix("/_calls/").map(it => Text(it)))
    listed = "{proved_here} {only_tested}"
    expect served.sorted().join("\n") == listed.words().list().sorted().join("\n")
  })
}
