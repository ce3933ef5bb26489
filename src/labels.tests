// These scenes measure a chart's labels in a real browser.
import test_tabs { BoundingBox, BrowserTab, css }
import server/scenarios
import ../share/bands { Years }
import ../share/pay { Pay }
import ../share/samples { at_both_limits, twenty_editors }
import ./helpers { member, publish_editors }
import ./main { play }

// Returns the median and the years of each band whose label shows.
fn band_labels(tab: BrowserTab) -> List<Text> {
  (medians, years) = (tab.texts(css(".median")), tab.texts(css(".median + text")))
  List.filled_by(medians.size, i => "{medians[i]} {years[i]}")
}

fn are_apart(boxes: [BoundingBox]) -> Bool {
  boxes.all(box => boxes.count(other => other.overlaps(box)) == 1)
}

fn drawing(tab: BrowserTab) -> (List<Text>, List<BoundingBox>) {
  (tab.texts(css(".chart text")), tab.bounding_boxes(css(".chart, .chart *")))
}

test "on a phone, a member's band is labeled, and isn't marked once they hide their pay"
    with scenarios, test_tabs {
  set_time_limit(2m)
  var figures: List<(Years, Pay)> = [(7, 66_500)]
  for (years, amount) in [
    (4, 48_000), (8, 64_000), (13, 71_000), (17, 79_000), (21, 86_000), (25, 95_000),
  ] {
    figures.grow_by(5, (Years(years), Pay(amount)))
  }

  play(() => {
    (members, address) = publish_editors([figures])
    (tab, outsider) = (members[0].open_tab(address), member("bo").open_tab(address))
    for phone in [tab, outsider] { phone.resize(390, 800) }
    expect tab.count(css(".band")) == 6 and band_labels(tab).has("$64K 5–8")
    expect are_apart(tab.bounding_boxes(css(".chart text")))

    tab.click("Hide my pay")
    expect drawing(tab) == drawing(outsider) and tab.count(css(".own, .own-label, .dot")) == 0
  })
}

// The bands of one year have the longest labels, and are at each end and between two wide bands.
// The middle band's dot is at the foot of the chart, and those at the ends are near its top.
const awkward: List<(Years, Pay, Text)> = [
  (0, 9_999_000, "$9,999,000 0"),
  (29, 1_000, "$1K 1–29"),
  (30, 1_049_000, "$1,049,000 30"),
  (59, 60_000, "$60K 31–59"),
  (60, 9_999_000, "$9,999,000 60+"),
]

test "whatever its size and place, a member's band has a label that nothing covers or cuts off"
    with scenarios, test_tabs {
  set_time_limit(2m)
  play(() => {
    figures = awkward.flat_map(((years, amount, _)) => List.filled(5, (years, amount)))
    (members, address) = publish_editors([figures])
    for i, (_, _, label) in awkward {
      tab = members[5 * i].open_tab(address)
      for width in [320, 390, 1280] {
        tab.resize(width, 800)
        expect band_labels(tab).has(label)
        expect are_apart(tab.bounding_boxes(css(".chart text")))

        at = band_labels(tab).find(label) else panic("it was just there")
        (card, dot) = (tab.bounding_box(css(".card:has(.chart)")), tab.bounding_box(css(".dot")))
        for part in [".median", ".median + text"] {
          box = tab.bounding_boxes(css(part))[at]
          expect card.x <= box.x and box.x + box.width <= card.x + card.width
          expect are_apart([box, dot, tab.bounding_box(css(".legend"))])
        }
      }

      tab.close()
    }
  })
}

test "on a phone, ranges leave the dot and the labels in sight, and stay once pay is hidden"
    with scenarios, test_tabs {
  set_time_limit(2m)
  viewers: List<(Int, Text)> = [
    (0, "$40K 0–1"), (5, "$50K 2–5"), (8, "$50K 2–5"), (14, "$60K 6–10"),
  ]
  play(() => {
    (members, address) = publish_editors([twenty_editors])
    outsider = member("bo").open_tab(address)
    outsider.resize(390, 1200)
    for (i, label) in viewers {
      tab = members[i].open_tab(address)
      tab.resize(390, 1200)
      expect band_labels(tab).has(label)
      expect are_apart(tab.bounding_boxes(css(".chart text, .dot")))

      // Nothing is drawn after the dot, so nothing covers it.
      expect tab.count(css(".chart svg > .dot:last-child")) == 1

      tab.click("Hide my pay")
      expect drawing(tab) == drawing(outsider) and tab.count(css(".range")) == 4
      tab.close()
    }
  })
}

test "a table with the longest range fits on a phone" with scenarios, test_tabs {
  play(() => {
    (members, address) = publish_editors([at_both_limits()])
    tab = members[0].open_tab(address)
    for width in [320, 390] {
      tab.resize(width, 800)
      cell = tab.bounding_box(css("td", text: "$1,000 to $10,000,000"))
      expect cell.x + cell.width <= F64(width)
    }
  })
}
