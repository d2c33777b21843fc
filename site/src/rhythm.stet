// How a song is played: how fast, how many beats to a bar, and in which pattern.
import json { Json }
import ./bars { Span, bar_ticks }
import ./synth { Direction }

// In beats a minute.
pub type Tempo = Int where 40 <= it <= 240
pub type Beats = Int where 3 <= it <= 4

pub table Pattern | title: Str {
  beats           | "Beats"
  folk            | "Folk"
  picked          | "Picked"
}

pub Pattern is Json

pub data Rhythm { tempo: Tempo = 90, beats: Beats = 4, pattern: Pattern = :folk }

pub Rhythm is Json

// A pluck's `count` is how many have come before it in its step.
pub type Stroke = strum(Direction) | pluck(count: Int)

pub fn Rhythm.half_beat(self) -> Int { bar_ticks / (2 * @beats) }

pub fn Rhythm.seconds(self, ticks: Int) -> F64 {
  F64(ticks) / F64(bar_ticks) * F64(@beats) * 60.0 / F64(@tempo)
}

// The stroke at a step's start, or at a later half beat of its bar.
pub fn Rhythm.stroke_at(self, tick: Int, span: Span) -> Stroke? {
  half_beats = tick / @half_beat()
  if @pattern == :picked { return :pluck(half_beats - span.start / @half_beat()) }
  if tick == span.start { return :strum(:down) }
  :strum(try strum_at(@pattern, half_beats % (2 * @beats)))
}

// Half beats are counted from 0, so beat 2 is 2, and the half after it is 3.
table strum_at(pattern: Pattern, half_beat: Int) -> Direction? {
  :beats | 0 or 2 or 4 or 6 => :down
  :folk  | 0 or 2 or 6      => :down
  :folk  | 3 or 5 or 7      => :up
  _      | _                => none
}
