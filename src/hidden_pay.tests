// "Hide my pay", and pay that was typed and not saved.
import test_tabs { BrowserTab, css }
import server/scenarios { wait }
import ./job_types { add_job }
import ./main { play }
import ./people { member }
import ./results { enter_all, five_juniors, peers }
import ./rounds { start_round }

// This reads the whole page, so it sees the notices too.
fn shows_typed_pay(tab: BrowserTab) -> Bool {
  ["64250", "64,250"].any(it => tab.screen().contains(it) or tab.has_text(css("body"), it))
}

test "pay that's hidden isn't quoted when the deadline takes its form away"
    with scenarios, test_tabs {
  set_time_limit(3m)
  play(() => {
    (everyone, editor) = (peers(5), add_job("Editor"))
    start_round(2027)
    enter_all(everyone, 2027, editor, five_juniors)
    wait(59m)
    tab = everyone[0].open_tab("/")
    tab.click("Hide my pay")
    tab.click("Change")
    tab.type("Annual pay", "64250")
    wait(2m)
    expect tab.is_visible("No round is open") and not shows_typed_pay(tab)
    for link in [css("nav a", text: "Results"), css(".job-card"), css("nav a", text: "My pay")] {
      tab.click(link)
      expect not shows_typed_pay(tab)
    }
  })
}
