// These scenes read back what the page shows of usual ranges.
import test_tabs { BrowserTab, css }
import server/scenarios
import ../share/bands { Years }
import ../share/pay { Pay }
import ../share/samples { at_both_limits, five_juniors, twenty_editors }
import ./helpers { add_job, organizer, peers, place, publish_editors, publish_round, restart }
import ./main { play }

const explanation = "At least half of this job type's entries are within their band's usual range. Ranges come from the spread of the whole job type."

fn rows(tab: BrowserTab, columns: Size) -> List<Text> {
  tab.texts(css("td")).chunks(columns).map(cells => cells.join(" | "))
}

// Returns the left edge, width, top and height of each editors' band's range.
fn boxes(tab: BrowserTab) -> List<Text> {
  ["0–1", "2–5", "6–10", "11+"].map(
    years => place(tab, ".range[data-tip^='{years}']", ["x", "width", "y", "height"]).join(" ")
  )
}

test "the chart, its tooltips and the table give each range, or say why there's none"
    with scenarios, test_tabs {
  play(() => {
    (members, editor, translator) = (peers(25), add_job("Editor"), add_job("Translator"))
    publish_round(2027, members, [(editor, twenty_editors), (translator, five_juniors)])
    tab = members[20].open_tab("/results/{editor}")
    expect rows(tab, 4) == [
      "0–1 years | 5 | $40,000 | $34,000 to $45,000",
      "2–5 years | 5 | $50,000 | $43,000 to $56,000",
      "6–10 years | 5 | $60,000 | $52,000 to $68,000",
      "11+ years | 5 | $80,000 | $69,000 to $90,000",
    ]
    expect tab.texts(css(".legend li")) == ["Rounded median, from 20 people", "Usual range"]
    expect tab.texts(css(".range-note")) == [explanation]
    for shape in [".band", ".range"] {
      expect tab.attribute(css("{shape}[data-tip^='2–5']"), "data-tip")
        == "2–5 years: $50,000, from 5 people. Usual range: $43,000 to $56,000"
    }

    // The chart is 20 years wide and $100,000 high.
    expect boxes(tab)
      == ["0.0 10.0 55.0 11.0", "10.0 20.0 44.0 13.0", "30.0 25.0 32.0 16.0", "55.0 45.0 10.0 21.0"]

    tab.visit("/results/{translator}")
    expect tab.texts(css("td")) == ["0+ years You", "5", "$44,000"]
    expect tab.texts(css(".range-note")) == ["Ranges need 20 entries in a job type."]
    expect tab.count(css(".range, .range-key")) == 0
    expect tab.attribute(css(".band"), "data-tip") == "0+ years: $44,000, from 5 people"
  })
}

test "the chart has room for a range that's far above its median, or at both limits"
    with scenarios, test_tabs {
  amounts: List<Pay> = [40_000, 40_000, 40_000, 500_000]
  top_heavy = amounts.flat_map(amount => List.filled(5, (Years(3), amount)))
  play(() => {
    (_, address) = publish_editors([top_heavy, at_both_limits()])
    tab = organizer().open_tab(address)
    expect rows(tab, 4) == ["0+ years | 20 | $9,999,000 | $1,000 to $10,000,000"]
    expect tab.texts(css(".tick.pay")).last() == "$12M"
    expect place(tab, ".range", ["y", "height"]) == ["16.7", "83.3"]

    tab.type("Round", "2026")
    expect tab.texts(css(".tick.pay")).last() == "$600K"
    expect place(tab, ".range", ["y", "height"]) == ["16.7", "76.7"]
  })
}

test "in a comparison, each table has its own ranges, and the chart only the shown round's"
    with scenarios, test_tabs {
  play(() => {
    (_, address) =
      publish_editors([twenty_editors, twenty_editors + [(20, 80_000)], twenty_editors[..19]])
    if each(false, true) { restart() }
    tab = organizer().open_tab("{address}?year=2027&against=2026")
    expect tab.texts(css("td:nth-child(4)")) == [
      "$36,000 to $44,000", "$45,000 to $55,000", "$54,000 to $66,000", "$72,000 to $88,000",
      "$34,000 to $45,000", "$43,000 to $56,000", "$52,000 to $68,000", "$69,000 to $90,000",
    ]
    expect boxes(tab)
      == ["0.0 10.0 56.0 8.0", "10.0 20.0 45.0 10.0", "30.0 25.0 34.0 12.0", "55.0 45.0 12.0 16.0"]
    expect tab.count(css(".range")) == 4

    // That round had 19 entries.
    tab.type("Round", "2028")
    expect tab.count(css(".range, .range-key")) == 0
    expect tab.texts(css(".range-note")) == ["Ranges need 20 entries in a job type."]
    expect tab.texts(css("td:nth-child(4)"))
      == ["$34,000 to $45,000", "$43,000 to $56,000", "$52,000 to $68,000", "$69,000 to $90,000"]
  })
}

test "a contributor reads the same standing on three screens, until they hide their pay"
    with scenarios, test_tabs {
  set_time_limit(2m)
  viewers: List<((Years, Pay), Text, Text)> = [
    ((1, 34_000), "$34,000 to $45,000", "Within the usual range"),
    ((5, 56_000), "$43,000 to $56,000", "Within the usual range"),
    ((5, 40_000), "$43,000 to $56,000", "$3,000 below the usual range"),
    ((10, 68_500), "$52,000 to $68,000", "$500 above the usual range"),
  ]
  play(() => {
    (members, chart) = publish_editors([twenty_editors])
    for (figures, range, standing) in viewers {
      tab = members[twenty_editors.find(figures) else panic("nobody entered that")].open_tab(chart)
      expect tab.texts(css(".standing dd")).last() == standing
      tab.visit("/")
      expect tab.texts(css(".latest p")).last() == standing
      tab.visit("/my-pay")
      expect tab.texts(css(".own-range > *")) == [range, standing]

      tab.click("Hide my pay")
      for address in ["/my-pay", "/", chart] {
        tab.visit(address)
        expect not tab.screen().contains("the usual range")
      }

      expect tab.is_visible(range)
      tab.close()
    }
  })
}

test "a member's history has each round's own range, and says nothing where there's none"
    with scenarios, test_tabs {
  set_time_limit(2m)
  play(() => {
    (members, chart) =
      publish_editors([twenty_editors, twenty_editors + [(20, 80_000)], twenty_editors[..19]])
    if each(false, true) { restart() }

    // Ann entered 56,000 with 5 years each time. The last round had 19 entries.
    ann = members[8].open_tab("/my-pay")
    expect ann.texts(css("tr:has([href$='2027']) .own-range > *"))
      == ["$45,000 to $55,000", "$1,000 above the usual range"]
    expect ann.texts(css("tr:has([href$='2026']) .own-range > *"))
      == ["$43,000 to $56,000", "Within the usual range"]
    expect ann.count(css(".own-range")) == 2
    for width in [1280, 800, 390] {
      ann.resize(width, 800)
      expect ann.bounding_boxes(css(".own-range small")).all(box => box.x + box.width <= F64(width))
      expect not ann.overflows_horizontally(css("tr:has([href$='2027']) .own-range"))
    }

    for address in ["/", chart] {
      ann.visit(address)
      expect ann.is_visible("$6,000 above the median")
        and not ann.screen().contains("the usual range")
    }
  })
}

test "the overview's figures can't pass for a usual range" with scenarios, test_tabs {
  play(() => {
    _ = publish_editors([twenty_editors, at_both_limits()])
    tab = organizer().open_tab("/results?year=2026")
    expect tab.texts(css(".job-card .figure")) == ["Medians from $40,000 to $80,000"]
    tab.type("Round", "2027")
    expect tab.texts(css(".job-card .figure")) == ["Median $9,999,000"]
  })
}
