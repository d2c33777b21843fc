// The lyrics, and what's said of her place in the song.
import test_tabs { BrowserTab, css }
import ./browsing { open_by_link, open_by_typing, place_shown, section_button }
import ./chart
import ./samples { harbor }
import ./song { Song }

with test_tabs

test "she sees the next chord, her section, the time round, and lyrics only on their line" {
  tab = open_by_typing(harbor)
  verse = [("Am", "F", 1), ("F", "Am", 1), ("Am", "F", 2), ("F", "C", 2)]
  for (number, heading) in [
    (1, "Verse"),
    (2, "Chorus · time 1 of 2"),
    (2, "Chorus · time 2 of 2"),
    (3, "verse"),
    (4, "Chorus"),
  ] {
    last = if heading.contains("1 of") { "C" } else { "Am" }
    for step in 0..4 {
      (now, next, time) = verse[step]
      chorus = ["C", "G", "F", "G", last]
      expect place_shown(tab)
        == if number % 2 == 1 {
          "A day by the sea | Next {next} | {heading} · time {time} of 2 on this line | {now}"
        } else {
          "Next {chorus[step + 1]} | {heading} | {chorus[step]}"
        }

      expect tab.attribute(section_button(number), "aria-current") == "location"
      tab.press("space")
    }
  }
}

// The chord and the words at each of the next steps.
fn sung(tab: BrowserTab, count: Int) -> List<Text> {
  List.filled_by(count, _ => {
    shown = tab.texts(css("h2")) + tab.texts(css(".lyrics p"))
    tab.press("space")
    shown.join("/")
  })
}

const five_verses = """
  [Verse]
  Am F
  > one
  C G
  > two
  [Verse] x2
  > three
  > four
  > five
  [Verse]
  >
  > six
  [Verse]
  > seven
  [Verse]
  """

test "each replay shows its own words, or else those that are written with the chords" {
  tab = open_by_typing(five_verses)
  expect chart.read(five_verses).size() == 24
    and tab.count(css(".chord.silent, .section.silent")) == 0
  for verse in [
    "Am/one F/one C/two G/two",
    "Am/three F/three C/four/five G/four/five",
    "Am/three F/three C/four/five G/four/five",
    "Am F C/six G/six",
    "Am/seven F/seven C G",
    "Am/one F/one C/two G/two",
  ] {
    expect sung(tab, 4).join(" ") == verse
  }

  expect place_shown(tab) == "one | Next F | Verse | Am"
  expect tab.attribute(section_button(1), "aria-current") == "location"
}

test "a replay's words show even if they're the only ones in the song" {
  tab = open_by_typing("[Verse]\nAm F\n[Verse]\n> late words")
  expect sung(tab, 5) == ["Am", "F", "Am/late words", "F/late words", "Am"]
}

test "four lines of lyrics under one line of chords all show, on a laptop or a phone" {
  words = "I left a lantern on the landing for you, my dear"
  tab = open_by_link(Song { text: "C x4{"\n> {words}".repeat(4)}" })
  (width, height) = each((1280, 620), (360, 640))
  tab.resize(width, height)
  expect tab.texts(css(".lyrics p")) == [words; 4]
  frame = tab.bounding_box(css(".lyrics"))
  for box in tab.bounding_boxes(css(".lyrics p")) {
    expect frame.y <= box.y and box.y + box.height <= frame.y + frame.height
  }
}

const two_lines = """
  [Verse]
  G Em C D
  > I left a lantern on the landing, and the kettle on the flame
  > And every boat that's passing, I keep calling it your name
  Am D
  > Come home
  C G
  """

// Both lines are whole, in rows that are at least 20 pixels tall, and nothing else is there.
fn expect_two_lines_in_sight(tab: BrowserTab, width: Int) {
  frame = tab.bounding_box(css(".lyrics"))
  lines = tab.bounding_boxes(css(".lyrics p"))
  expect lines.size == 2 and not lines[0].overlaps(lines[1])
  expect 0.0 <= frame.x and frame.x + frame.width <= F64(width)
  expect not tab.overflows_horizontally(css(".lyrics"))
  for box in lines {
    is_whole = frame.y <= box.y and box.y + box.height <= frame.y + frame.height + 0.1
    expect (width, is_whole) == (width, true) and box.height >= 20.0
  }

  for other in tab.bounding_boxes(css(".field, .chart, .transport, .place, .stage")) {
    expect not frame.overlaps(other)
  }
}

test "two lines of words are in sight on a phone, a tablet or a laptop, and the strings stay put" {
  set_time_limit(120s)
  tab = open_by_link(Song { text: two_lines })
  for width in [320, 390, 701, 768, 820, 1024, 1366] {
    tab.resize(width, 900)
    expect_two_lines_in_sight(tab, width)
    strings = tab.bounding_box(css(".strings"))
    for _ in 0..8 {
      tab.press("space")
      expect tab.bounding_box(css(".strings")) == strings
    }
  }
}

test "they're in sight at any width from 320, whatever is said beside them" {
  set_time_limit(300s)
  heading = each("", "[The verse that comes before the last chorus but one] x2")
  text = two_lines.replace("[Verse]", heading).replace("Em C D", "F#m7b5/C C D x2")
  tab = open_by_link(Song { text })

  // The words have the least room just after the layout changes, which is at a round width.
  for width in List<Int>.filled_by(40, at => 320 + 20 * at) + [1200, 1280, 1920, 2560] {
    for tried in [width, width + 1] {
      tab.resize(tried, 900)
      expect_two_lines_in_sight(tab, tried)
    }
  }
}
