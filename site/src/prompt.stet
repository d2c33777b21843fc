// What a singer needs to see: her lyrics, where she is, and what comes next.
import ./chart { Chart, Spot }
import ./player
import ./sections
import ./session

pub view Prompt() {
  live has_lyrics = session.chart.has_lyrics()

  <section class="prompt" aria-label="Your place in the song">
    if session.spot is some(spot) {
      if @has_lyrics {
        lyrics = session.chart.lyrics_at(spot)
        <div class="lyrics" class.long={lyrics.size > 2} key={(spot.section, spot.line)}>
          for at, words in lyrics key at { <p>{words}</p> }
        </div>
      }
      next = session.chart.after(session.place, player.is_playing and player.is_looping)
      <div class="place">
        <p class="next">"Next " <strong>{session.chart.chord_at(next).name}</strong></p>
        <p class="round">{describe(session.chart, spot)}</p>
      </div>
    }
  </section>
}

fn describe(chart: Chart, spot: Spot) -> Text {
  (section, line) = (chart.sections[spot.section], chart.lines[spot.line])
  var parts = List<Text>()
  if section.name is not none or chart.sections.size > 1 { parts.push(sections.label(section)) }
  if section.times > 1 { parts.push("time {spot.round + 1} of {section.times}") }
  if line.times > 1 {
    parts.push("time {spot.line_round + 1} of {line.times} on this line")
  }

  parts.join(" · ")
}
