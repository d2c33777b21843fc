import ./samples { harbor }

fn spots(chart: Chart) -> List<Spot> { List.filled_by(chart.size(), place => chart.at(place)) }

fn played(text: Str) -> Text {
  chart = read(text)
  spots(chart).map(spot => chart.written[spot.chord].name).join(" ")
}

test "Harbor has six written chords, and twenty steps" {
  expect read(harbor).names().join(" ") == "Am F C G F G"
  expect played(harbor) == "Am F Am F C G F G C G F G Am F Am F C G F G"
  expect title_of(harbor) == "Harbor"
}

test "a replay takes the nearest earlier section that has chords, and only its own repeats" {
  expect played("[A] x3\nC\n[a]\n[ A ]\nG\n[B]\nD\n[A]x2\n[a]") == "C C C C G D G G G"
  expect played("[Été]\nC\n[ÉTÉ]") == "C C"
  expect played("[A]\n[A]\nC") == "C"
}

test "a heading with nothing to replay is kept, and takes no time" {
  chart = read("[Bridge] x2\n> la\n| |\n[bridge]")
  expect chart.size() == 0 and chart.sections.map(section => section.size) == [0, 0]
}

test "a line that only looks like a heading is a line of chords" {
  line = each("[Verse] Am", "[Verse] x10", "[]", "[Verse", "[C] [G]")
  expect played(line) == line
}

test "the first title is used, and spaces round a line don't count" {
  text = "#\r\n  # One # two \r\n# Three\r\n\u{a0}[A] x2 \r\n C#m \r\n  > la  "
  expect title_of(text) == "One # two" and played(text) == "C#m C#m"
  expect read(text).lines[0].lyrics == ["la"] and title_of("C#m") is none
}

test "millions of steps take no room" {
  chart = read("[A] x9\n{"C ".repeat(999)}G x9\n{"[A] x9\n".repeat(999)}")
  expect chart.size() == 81_000_000
  expect chart.at(80_999_999) == Spot { section: 999, round: 8, line: 0, line_round: 8, chord: 999 }
}

type Name = verse | chorus | bridge
type Count = Int where 1 <= it <= 3

type Typed =
  | heading(name: Name, is_shouted: Bool, times: Count)
  | chords(count: Count, times: Count)
  | lyrics
  | bare_lyrics
  | title
  | blank

type Page = List<Typed> where it.size <= 14

// Each name and each line of lyrics has the number of its line, so that none is like another.
fn text_of(page: [Typed]) -> Text {
  var text = ""
  for row, typed in page {
    text += match typed {
      :heading(name, is_shouted, times) =>
        "[{if is_shouted { name.name.upper_ascii() } else { name.name }}]{repeat_mark(times)}"
      :chords(count, times) =>
        List.filled_by(count, at => "{row}.{at}").join(" ") + repeat_mark(times)
      :lyrics => "> words {row}"
      :bare_lyrics => ">"
      :title => "# Title"
      :blank => ""
    }

    text += "\n"
  }

  text
}

fn repeat_mark(times: Int) -> Text {
  if times == 1 { "" } else { " x{times}" }
}

// The > lines below `row`, as far as the next heading or line of chords.
fn words_under(page: [Typed], row: Int) -> List<Text> {
  var lyrics = List<Text>()
  for below in row + 1..page.size {
    if page[below] is :heading(..) | :chords(..) { break }
    if page[below] is :lyrics { lyrics.push("words {below}") }
    if page[below] is :bare_lyrics { lyrics.push("") }
  }

  lyrics
}

// The steps under a heading at `row`, or at -1 for the top of the page, played once. A replay's
// `own_words` are dealt out to the lines of chords.
fn steps_under(page: [Typed], row: Int, own_words: [Text] = []) -> List<Text> {
  var rows = List<Int>()
  for below in row + 1..page.size {
    if page[below] is :heading(..) { break }
    if page[below] is :chords(..) { rows.push(below) }
  }

  var steps = List<Text>()
  for line, below in rows {
    :chords(count, times) = page[below] else continue
    var lyrics = if own_words.is_empty() { words_under(page, below) } else { [] }
    for at, words in own_words {
      if min(at, rows.size - 1) == line and words != "" { lyrics.push(words) }
    }

    for round in 0..times {
      for at in 0..count {
        steps.push("{below}.{at}, line round {round}, {lyrics.join("/")}")
      }
    }
  }

  steps
}

// A plain model of README.md's rules for sections, repeats and lyrics, which writes the whole song
// out.
fn written_out(page: [Typed]) -> List<Text> {
  var steps = steps_under(page, -1).map(step => "top 0: {step}")
  for row, typed in page {
    :heading(name, _, times) = typed else continue
    var once = steps_under(page, row)
    for above in reverse 0..row {
      if once.is_empty() and page[above] is :heading(other, _, _) and other == name {
        once = steps_under(page, above, own_words: words_under(page, row))
      }
    }

    for round in 0..times {
      steps.append(once.map(step => "{name.name} {round}: {step}"))
    }
  }

  steps
}

fn expect_as_written_out(page: [Typed]) {
  chart = read(text_of(page))
  steps = spots(chart).map(spot => {
    section = (chart.sections[spot.section].name else "top").lower_ascii()
    (name, lyrics) = (chart.written[spot.chord].name, chart.lyrics_at(spot).join("/"))
    "{section} {spot.round}: {name}, line round {spot.line_round}, {lyrics}"
  })

  expect steps == written_out(page)
}

test "the playing order agrees with a song that's written out" (page: Page) {
  expect_as_written_out(page)
}

test "so do a replay's own words, however many lines of chords and of words there are" {
  verse = Typed.heading(:verse, false, 2)
  var page: List<Typed> = [:chords(1, 1), verse, :lyrics]
  for _ in 0..each(1, 2, 3) { page.extend([:chords(2, 2), :blank, :lyrics]) }
  page.push(verse)
  for _ in 0..each(0..5) { page.push(each(Typed.lyrics, Typed.bare_lyrics)) }
  page.extend([verse, verse, :lyrics])
  expect_as_written_out(page)
}

test "words change no chord, time or order" (page: Page) {
  sung = read(text_of(page))
  unsung = read(text_of(page.map(typed => if typed is :lyrics | :bare_lyrics {
    Typed.blank
  } else {
    typed
  })))

  expect sung.written == unsung.written and spots(sung) == spots(unsung)
}

test "a card leads to its chord, in the same section and round if it can" (page: Page, pick: u16) {
  chart = read(text_of(page))
  if chart.size() == 0 { return }
  (all, near) = (spots(chart), chart.at(pick % chart.size()))
  for chord in 0..chart.written.size {
    its_own = all.filter(spot => spot.chord == chord)
    in_round = its_own.filter(spot => spot.section == near.section and spot.round == near.round)
    in_line = in_round.filter(spot => spot.line == near.line and spot.line_round == near.line_round)
    expect chart.at(chart.place_of(chord, near)) == (in_line + in_round + its_own)[0]
  }
}
