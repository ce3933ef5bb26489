// These scenes read back what the screens of results show, and compare it with figures that were
// worked out by hand.
import test_tabs { css, open_blank_tab, open_tab }
import server/scenarios { TestClient }
import ../share/bands { Years }
import ../share/pay { Pay }
import ../share/samples { editors, five_juniors }
import ./helpers {
  add_job, enter_all, organizer, peers, place, publish_editors, publish_round, reword_job,
  sign_in_by_form, start_round,
}
import ./main { play }

data Association { members: List<TestClient>, editor: Text, translator: Text }

// The first thirteen members are the editors, and the last is the only translator.
fn publish_2027() -> Association {
  (members, editor, translator) = (peers(14), add_job("Editor"), add_job("Translator"))
  publish_round(2027, members, [(editor, editors), (translator, [(2, 33_300)])])
  Association { members, editor, translator }
}

// Five editors make one band, whose median is 50,000.
fn publish_2026(association: Association) {
  figures: List<(Years, Pay)> = [(5, 60_000), (0, 36_000), (1, 42_000), (2, 50_200), (3, 51_000)]
  publish_round(2026, association.members, [(association.editor, figures)])
}

test "a contributor sees the bands, their own dot and how they compare" with scenarios, test_tabs {
  play(() => {
    association = publish_2027()
    tab = association.members[0].open_tab("/results/{association.editor}")
    expect tab.texts(css("td")) == ["0–3 years", "5", "$44,000", "4+ years You", "8", "$68,000"]
    expect tab.texts(css(".standing dd")) == [
      "$71,400",
      "With 6 years of experience",
      "$68,000",
      "8 people, 4+ years",
      "+5.0%",
      "$3,400 above the median",
    ]
    expect tab.is_visible("Rounded median, from 13 people")

    // The chart is 15 years wide and $80,000 high.
    expect tab.texts(css(".tick.pay")) == ["$0", "$20K", "$40K", "$60K", "$80K"]
    expect tab.texts(css(".median")) == ["$44K", "$68K"]
    expect place(tab, ".band:not(.own) rect", ["x", "width", "y"]) == ["0.0", "26.7", "45.0"]
    expect place(tab, ".band.own rect", ["x", "width", "y"]) == ["26.7", "73.3", "15.0"]
    expect place(tab, ".dot", ["cx", "cy"]) == ["43.3", "10.8"]
  })
}

// These make four bands: 0 to 3 years, 4 years, 5 to 59 years and 60 years. Their medians are
// 40,000, 50,000, 60,000 and 70,000.
const at_the_edges: List<(Years, Pay)> = [
  (0, 1_000), (0, 10_000_000), (1, 40_000), (2, 40_000), (3, 20_000),
  (4, 48_000), (4, 50_000), (4, 50_000), (4, 50_000), (4, 50_000),
  (5, 56_000), (20, 60_000), (30, 60_000), (40, 60_000), (59, 64_000),
  (60, 1_000), (60, 10_000_000), (60, 70_000), (60, 70_000), (60, 70_000),
]

// `bar` is its left edge and width, on a chart that's 65 years wide.
table EdgeBand | label: Str   | median: Str | bar: Str {
  first        | "0–3 years"  | "$40,000"   | "0.0 6.2"
  second       | "4 years"    | "$50,000"   | "6.2 1.5"
  third        | "5–59 years" | "$60,000"   | "7.7 84.6"
  last         | "60 years"   | "$70,000"   | "92.3 7.7"
}

test "every screen finds a member's band and places their dot, at each edge"
    with scenarios, test_tabs {
  set_time_limit(2m)

  // The chart is $80,000 high, or $12,000,000 for someone with the most pay.
  viewers: List<((Years, Pay), EdgeBand, Text)> = [
    ((0, 1_000), :first, "0.8 98.8"),
    ((0, 10_000_000), :first, "0.8 16.7"),
    ((3, 20_000), :first, "5.4 75.0"),
    ((4, 48_000), :second, "6.9 40.0"),
    ((5, 56_000), :third, "8.5 30.0"),
    ((59, 64_000), :third, "91.5 20.0"),
    ((60, 1_000), :last, "93.1 98.8"),
    ((60, 10_000_000), :last, "93.1 16.7"),
  ]
  play(() => {
    (members, chart) = publish_editors([at_the_edges])
    for (figures, band, dot) in viewers {
      tab = members[at_the_edges.find(figures) else panic("nobody entered that")].open_tab(
        "/my-pay"
      )
      expect tab.texts(css("td"))[4] == band.median
      for address in ["/", "/results", chart] {
        tab.visit(address)
        expect tab.count(css(".band.own")) == 1 and tab.count(css(".dot")) == 1
        expect place(tab, ".band.own rect", ["x", "width"]).join(" ") == band.bar
        expect place(tab, ".dot", ["cx", "cy"]).join(" ") == dot
      }

      expect tab.texts(css("td")).filter(cell => cell.ends_with("You")) == ["{band.label} You"]
      expect tab.texts(css(".standing dd"))[2..4] == [band.median, "5 people, {band.label}"]
      tab.close()
    }
  })
}

test "a chart's labels aren't rounded a second time" with scenarios, test_tabs {
  cases: List<(Text, Pay, Text)> = [
    ("en-US", 1_049_000, "$1,049,000"),
    ("en-IN", 124_000, "$1,24,000"),
  ]
  (language, median, label) = cases[each(0, 1)]
  play(() => {
    (_, chart) = publish_editors([List.filled(5, (Years(3), median))])
    tab = open_blank_tab()
    tab.set_language(language)
    tab.visit(chart)
    sign_in_by_form(tab, "admin", "a-password")
    expect tab.texts(css(".median")) == [label]

    // That's how a grid line at 1,250,000 or at 125,000 would be shortened.
    expect not tab.texts(css(".tick.pay")).any(tick => tick.starts_with("$1.3"))
  })
}

test "pay that's under the median is shown as that" with scenarios, test_tabs {
  play(() => {
    association = publish_2027()
    tab = association.members[1].open_tab("/results/{association.editor}")
    expect tab.is_visible("−13.6%") and tab.is_visible("$6,000 below the median")
  })
}

test "an organizer and a member with another job type get no dot" with scenarios, test_tabs {
  play(() => {
    association = publish_2027()
    for viewer in [organizer(), copy association.members[13]] {
      tab = viewer.open_tab("/results/{association.editor}")
      expect tab.count(css(".band")) == 2 and tab.count(css(".dot, .standing, .own")) == 0
    }
  })
}

test "a job type with too few entries has no chart, even for its contributor"
    with scenarios, test_tabs {
  play(() => {
    association = publish_2027()
    tab = association.members[13].open_tab("/results/{association.translator}")
    expect tab.is_visible("Not published") and tab.count(css(".chart")) == 0
    tab.visit("/results/{association.editor}?year=2020")
    expect tab.is_visible("There are no results for that job type and year.")
  })
}

test "the overview has a card for each published job type, and names the rest"
    with scenarios, test_tabs {
  play(() => {
    expect organizer().open_tab("/results").has_text(css(".empty"), "once a round has closed")
    tab = publish_2027().members[0].open_tab("/")
    tab.click("Results")
    expect tab.texts(css(".job-card h2")) == ["Editor"] and tab.is_visible("Yours")
    expect tab.is_visible("Medians from $44,000 to $68,000")
      and tab.is_visible("Medians of 13 people in 2 bands")
    expect tab.texts(css(".unpublished a")) == ["Translator"]
    tab.click(css(".job-card"))
    expect tab.is_visible("Editor pay in 2027")
  })
}

test "a contributor lays an earlier round over the latest, and then switches to it"
    with scenarios, test_tabs {
  play(() => {
    association = publish_2027()
    publish_2026(association)
    tab = association.members[0].open_tab("/results/{association.editor}")
    expect tab.is_visible("Editor pay in 2027") and tab.count(css(".other")) == 0
    tab.type("Compare with", "2026")
    tab.reload()
    expect place(tab, ".other line", ["x1", "x2", "y1"]) == ["0.0", "100.0", "37.5"]
    expect place(tab, ".other .dot", ["cx", "cy"]) == ["36.7", "25.0"]
    expect tab.texts(css("td"))[6..] == ["0+ years You", "5", "$50,000"]

    tab.type("Round", "2026")
    expect tab.is_visible("Editor pay in 2026") and tab.is_visible("$10,000 above the median")
    expect tab.count(css(".other")) == 0 and tab.value("Compare with") == ""
  })
}

test "a comparison gives the other round's title, if that read differently"
    with scenarios, test_tabs {
  cases: List<(Text, Text, Text)> = [
    ("Senior editor", "2026 (Editor)", "2027 (Senior editor)"),
    ("Editor", "2026", "2027"),
    (" editor", "2026", "2027"),
  ]
  (later_title, earlier_name, later_name) = cases[each(0..cases.size)]
  play(() => {
    (members, editor) = (peers(5), add_job("Editor"))
    for year in 2026..=2027 {
      if year == 2027 { reword_job(editor, "Editor", later_title) }
      publish_round(year, members, [(editor, five_juniors)])
    }

    for (year, against, name) in [(2027, 2026, earlier_name), (2026, 2027, later_name)] {
      tab = members[0].open_tab("/results/{editor}?year={year}&against={against}")
      expect tab.texts(css(".legend .other")) == ["Median in {name}", "You in {name}"]
      expect tab.texts(css(".band-table h2")) == ["The bands in {year}", "The bands in {name}"]
      tab.close()
    }
  })
}

test "a member follows their own pay from round to round" with scenarios, test_tabs {
  play(() => {
    association = publish_2027()
    publish_2026(association)
    tab = association.members[0].open_tab("/")
    expect tab.is_visible("Where you stood in 2027") and tab.is_visible("$3,400 above the median")
    tab.click("My pay")
    cells = tab.texts(css("td"))
    expect cells[..6] == ["2027", "Editor", "6 years", "$71,400", "$68,000", "+5.0%"]
    expect cells[6..] == ["2026", "Editor", "5 years", "$60,000", "$50,000", "+20.0%"]
    expect place(tab, ".own-line", ["x1", "y1", "x2", "y2"]) == ["25.0", "25.0", "75.0", "10.8"]
    expect place(tab, ".dot:first-of-type", ["cx", "cy"]) == ["25.0", "25.0"]
    expect place(tab, ".band:first-of-type rect", ["x", "y"]) == ["17.0", "37.5"]
  })
}

test "a member's history has their unpublished entry, and nobody else's" with scenarios, test_tabs {
  play(() => {
    tab = publish_2027().members[13].open_tab("/my-pay")
    expect tab.texts(css("td"))
      == ["2027", "Translator", "2 years", "$33,300", "Not published", "–"]
    expect tab.count(css(".band")) == 0

    office = organizer().open_tab("/")
    expect office.is_visible("The 2027 results are in")
    office.click("My pay")
    expect office.has_text(css(".empty"), "Once a round that you've entered has closed")
  })
}

test "a member hides their pay on every screen, until they show it again"
    with scenarios, test_tabs {
  play(() => {
    association = publish_2027()
    start_round(2028)
    enter_all(association.members, 2028, association.editor, [(7, 75_400)])
    tab = association.members[0].open_tab("/")
    tab.click("Hide my pay")
    for address in ["/", "/my-pay", "/results", "/results/{association.editor}"] {
      tab.visit(address)
      expect not tab.screen().contains(",400") and tab.count(css(".dot, .own")) == 0
    }

    tab.click("Show my pay")
    expect tab.is_visible("$71,400") and tab.count(css(".dot")) == 1
  })
}

test "pay stays hidden after signing out, even if someone else shows theirs on that device"
    with scenarios, test_tabs {
  play(() => {
    start_round(2027)
    enter_all(peers(2), 2027, add_job("Editor"), editors[..2])
    tab = open_tab("/")
    for (name, presses) in [("peer0", 1), ("peer1", 2)] {
      sign_in_by_form(tab, name, "a-password")
      for button in ["Hide my pay", "Show my pay"][..presses] { tab.click(button) }
      tab.click("Account menu")
      tab.click("Sign out")
    }

    sign_in_by_form(tab, "peer0", "a-password")
    expect tab.texts(css("dd")) == ["6 years", "Hidden"] and tab.browser_messages() == []
  })
}

test "a visitor tries out how bands are built" with scenarios, test_tabs {
  play(() => {
    tab = open_tab("/")
    expect tab.texts(css(".merged")) == ["0–1", "2+"]
    for _ in 0..2 { tab.click("Add someone with 7 years") }
    expect tab.texts(css(".merged")) == ["0–1", "2–5", "6+"]
    tab.click("Remove someone with 0 years")
    expect tab.texts(css(".merged")) == ["0–2", "3–5", "6+"]
  })
}

test "the overview switches to an earlier round, and its cards lead there"
    with scenarios, test_tabs {
  play(() => {
    publish_2026(publish_2027())
    tab = organizer().open_tab("/results")
    tab.type("Round", "2026")
    expect tab.is_visible("Median $50,000") and tab.is_visible("Medians of 5 people in 1 band")
    tab.click(css(".job-card"))
    expect tab.is_visible("Editor pay in 2026")
  })
}
