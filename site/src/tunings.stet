// The tunings that have names.
import ./notes
import ./setup { Tuning, standard_tuning }

pub table NamedTuning | title: Str       | pitches: Tuning {
  standard            | "Standard"       | standard_tuning
  drop_d              | "Drop D"         | [38, 45, 50, 55, 59, 64]
  dadgad              | "DADGAD"         | [38, 45, 50, 55, 57, 62]
  open_g              | "Open G"         | [38, 43, 50, 55, 59, 62]
  open_d              | "Open D"         | [38, 45, 50, 54, 57, 62]
  open_c              | "Open C"         | [36, 43, 48, 55, 60, 64]
  half_step_down      | "Half step down" | [39, 44, 49, 54, 58, 63]
  all_fourths         | "All fourths"    | [40, 45, 50, 55, 60, 65]
  nashville           | "Nashville"      | [52, 57, 62, 67, 59, 64]
}

pub fn title_of(tuning: Tuning) -> Text {
  NamedTuning.all.first_where(named => named.pitches == tuning)?.title else "Your own"
}

pub fn spell(tuning: Tuning) -> Text { tuning.map(pitch => notes.usual_name(pitch)).join(" ") }

expect NamedTuning.all.map(named => spell(named.pitches)) == [
  "E A D G B E", "D A D G B E", "D A D G A D", "D G D G B D", "D A D F♯ A D", "C G C G C E",
  "E♭ A♭ C♯ F♯ B♭ E♭", "E A D G C F", "E A D G B E",
]
