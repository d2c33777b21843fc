expect read_note("F#m7") == (Note { letter: :f, sharps: 1 }, "m7")
expect read_note("bb") == (Note { letter: :b, sharps: -1 }, "")
expect read_note("E♭/G") == (Note { letter: :e, sharps: -1 }, "/G")
expect read_note(each("", "H", "é", "#C")) is none

expect Note { letter: :c, sharps: -1 }.pitch_class() == 11
expect Note { letter: :c }.above(3, 3).name() == "E♭"
expect Note { letter: :c }.above(9, 3).name() == "D♯"
expect Note { letter: :g, sharps: 1 }.above(3, 4).name() == "B♯"

expect (usual_name(40), octave(40)) == ("E", 2)
expect (usual_name(60), octave(60)) == ("C", 4)
expect hertz(45).is_near(110.0, 0.001) and hertz(40).is_near(82.407, 0.001)
