import test_tabs { css }
import server/scenarios
import ./account { joined, signed_in }
import ./main { play }

test "a job type that staff add is listed for members" with scenarios, test_tabs {
  play(() => {
    signed_in("admin").send(Server.job_types.add("Translator"))
    expect joined("ann").open_tab("/").texts(css("li")) == ["Translator"]
  })
}
