import test_tabs { css }
import server/scenarios
import ./main { play }
import ./people { member, organizer }

test "a job type that an organizer adds is listed for members" with scenarios, test_tabs {
  play(() => {
    organizer().send(Server.job_types.add("Translator"))
    expect member("ann").open_tab("/").texts(css("li")) == ["Translator"]
  })
}
