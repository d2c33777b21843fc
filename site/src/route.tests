import ./samples { tip }
import ./shapes { Shape }

fn on_fret(fret: Int, effort: Int) -> Candidate {
  Candidate {
    shape: Shape { fingers: [tip(fret, 0), none, none, none], is_muted: [false; 6] },
    effort,
  }
}

expect easiest([]) == []
expect easiest([[on_fret(1, 30), on_fret(9, 20)]]) == [1]

test "a harder shape is worth it if it's near those that come later" {
  either: List<Candidate> = [on_fret(1, 20), on_fret(9, 30)]
  expect easiest([either, either, [on_fret(10, 20)]]) == [1, 1, 0]
  expect easiest([either, either, [on_fret(2, 20)]]) == [0, 0, 0]
}

test "but not if it's far harder" {
  expect easiest([[on_fret(1, 20), on_fret(9, 200)], [on_fret(10, 20)]]) == [0, 0]
}
