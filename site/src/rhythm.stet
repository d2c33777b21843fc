// How a song is played: how fast, how many beats to a bar, and in which pattern.
import json { Json }

// In beats a minute.
pub type Tempo = Int where 40 <= it <= 240
pub type Beats = Int where 3 <= it <= 4

pub table Pattern | title: Str {
  beats           | "Beats"
  folk            | "Folk"
  picked          | "Picked"
}

pub Pattern is Json

pub data Rhythm { tempo: Tempo = 90, beats: Beats = 4, pattern: Pattern = :folk }

pub Rhythm is Json
