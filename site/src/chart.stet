// Reads a whole song, and says which written chord is played at each place in it. The playing order
// is never written out, since a few lines of repeats can make it very long.
import unicode
import ./bars { Times, Written, read_chords, read_repeat }

// A line of chords. `first` and `end` are positions in the chart's `written`.
pub data Line { first: Int, end: Int, times: Times, lyrics: List<Text> = [] }

// One time through a written chord, in one `round` of its line. Rounds are counted from 0.
data Turn { chord: Int, line: Int, round: Int }

// It plays `size` of the chart's turns, from `first` on. A replay shares those of the section that
// it replays, and has none if there's no such section. Chords before any heading have no name. Only
// a heading with no chords under it has `own_words`, with one for each of its > lines.
pub data Section { name: Text?, times: Times, first: Size, size: Size, own_words: List<Text> = [] }

pub fn Section.step_count(self) -> Int { @size * @times }

// What's at a place in the playing order. All of these are counted from 0.
pub data Spot { section: Int, round: Int, line: Int, line_round: Int, chord: Int }

// `starts` has the place at which each section begins, and then the number of places.
pub type Chart {
  pub readonly written: List<Written>,
  pub readonly lines: List<Line>,
  pub readonly sections: List<Section>,
  pub readonly starts: List<Int>,
  turns: List<Turn>,
}
  claim are_end_to_end(@sections, @starts)

// Each section begins where the one before it ends, after all of its repeats.
spec fn are_end_to_end(sections: [Section], starts: [Int]) -> Bool {
  starts.size == sections.size + 1 and starts[0] == 0 and every at, section in sections {
    starts[at + 1] == starts[at] + section.size * section.times
  }
}

pub fn title_of(text: Str) -> Text? {
  for typed in text.lines() {
    title = unicode.trim(unicode.trim(typed).strip_prefix("#") else continue)
    if not title.is_empty() { return title }
  }

  none
}

fn read_heading(line: Str) -> (Str, Times)? {
  (inside, some(after)) = (try line.strip_prefix("[")).cut(']') else return none
  name = unicode.trim(inside)
  if name.is_empty() { return none }
  if after.is_empty() { return (name, 1) }
  (name, try read_repeat(unicode.trim(after)))
}

pub fn read(text: Str) -> Chart {
  var written = List<Written>(), lines = List<Line>(), turns = List<Turn>()
  var sections = List<Section>(), open = Section { name: none, times: 1, first: 0, size: 0 }
  for typed in text.lines() {
    line = unicode.trim(typed)
    if line.starts_with("#") { continue }
    if line.strip_prefix(">") is some(words) {
      edit lyrics = if open.size > 0 { lines[lines.size - 1].lyrics } else { open.own_words }
      lyrics.push(unicode.trim(words))
    } else if read_heading(line) is some((name, times)) {
      close(open, edit sections)
      open = Section { name, times, first: turns.size, size: 0 }
    } else {
      (steps, times) = read_chords(line)
      if steps.is_empty() { continue }
      chords = Line { first: written.size, end: written.size + steps.size, times }
      turns.append(turns_of(chords, lines.size))
      open.size = turns.size - open.first
      open.own_words.clear()  // It isn't a replay after all.
      written.append(steps)
      lines.push(chords)
    }
  }

  close(open, edit sections)
  Chart { written, lines, sections, starts: starts_of(sections), turns }
}

fn turns_of(chords: Line, line: Int) -> List<Turn> {
  var turns = List<Turn>()
  for round in 0..chords.times {
    for chord in chords.first..chords.end { turns.push(Turn { chord, line, round }) }
  }

  turns
}

// A heading with no chords under it takes those of the nearest earlier section of its name.
fn close(take section: Section, edit sections: List<Section>) {
  if section.size == 0 {
    key = unicode.name_key(section.name else return)
    if sections.last_where(it => it.name is some(name) and unicode.name_key(name) == key)
        is some(earlier) {
      section.first = earlier.first
      section.size = earlier.size
    }
  }

  sections.push(section)
}

fn starts_of(sections: [Section]) -> List<Int> {
  claim are_end_to_end(sections, result)

  var starts: List<Int> = [0]
  for at, section in sections { starts.push(starts[at] + section.step_count()) }
  starts
}

// How many steps are played before the song comes round again.
pub fn Chart.size(self) -> Int { @starts[@sections.size] }

pub fn Chart.names(self) -> List<Text> { @written.map(chord => chord.name) }

pub spec fn Chart.is_in_section(self, place: Int, section: Int) -> Bool {
  0 <= section < @sections.size and @starts[section] <= place < @starts[section + 1]
}

pub fn Chart.at(self, place: Int) -> Spot {
  require 0 <= place < @size()
  claim @is_in_section(place, result.section)

  // A section plays the same turns in the same order, every time round.
  spec played = @sections[result.section]
  spec step = place - @starts[result.section] - result.round * played.size
  claim 0 <= result.round < played.times and 0 <= step < played.size
  claim @turns.get(played.first + step)?.chord == result.chord

  section = @starts.partition_point(start => start <= place) - 1
  (offset, size) = (place - @starts[section], @sections[section].size)
  turn = @turns[@sections[section].first + offset % size]
  Spot { section, round: offset / size, line: turn.line, line_round: turn.round, chord: turn.chord }
}

pub fn Chart.chord_at(self, place: Int) -> read Written { @written[@at(place).chord] }

pub fn Chart.has_lyrics(self) -> Bool {
  @lines.any(line => not line.lyrics.is_empty())
    or @sections.any(section => section.size > 0 and not section.own_words.is_empty())
}

// A replay's own words go one to each line of chords, and the last line takes any that are left.
pub fn Chart.lyrics_at(self, spot: Spot) -> List<Text> {
  // No words come from another replay.
  spec own = @sections[spot.section].own_words
  claim if own.is_empty() {
    result == @lines[spot.line].lyrics
  } else {
    every words in result { own.has(words) and not words.is_empty() }
  }

  section = @sections[spot.section]
  if section.own_words.is_empty() { return @lines[spot.line].lyrics }

  at = spot.line - @turns[section.first].line
  if at >= section.own_words.size { return [] }
  is_last = spot.line == @turns[section.first + section.size - 1].line
  end = if is_last { section.own_words.size } else { at + 1 }
  section.own_words[at..end].filter(words => not words.is_empty())
}

// The song goes round, or in a loop just the section does.
pub fn Chart.after(self, place: Int, is_looping: Bool) -> Int {
  require 0 <= place < @size()
  spec here = @at(place).section
  claim if is_looping {
    result == if @is_in_section(place + 1, here) { place + 1 } else { @starts[here] }
      and @is_in_section(result, here)
  } else {
    result == if place + 1 == @size() { 0 } else { place + 1 }
  }

  section = @at(place).section
  if is_looping and place + 1 == @starts[section + 1] { return @starts[section] }
  (place + 1) % @size()
}

// The place of a written chord. It's in the same section and rounds as `near`, so far as it can be.
pub fn Chart.place_of(self, chord: Int, near: Spot) -> Int {
  line = @lines[near.line]
  round = if line.first <= chord < line.end { near.line_round } else { 0 }
  turn = @turns.find_where(it => it.chord == chord and it.round == round)
    else panic("each written chord has its turns")
  here = @sections[near.section]
  if here.first <= turn < here.first + here.size {
    return @starts[near.section] + near.round * here.size + turn - here.first
  }

  home = @sections.find_where(it => it.first <= turn < it.first + it.size)
    else panic("each turn is in a section")
  @starts[home] + turn - @sections[home].first
}
