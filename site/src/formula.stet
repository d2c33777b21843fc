// Reads a plainly spelled quality, such as m7b5, as the intervals that it stands for.
import ./notes { Sharps }

// A degree of the root's major scale, which may be raised or lowered.
pub data Interval { degree: Degree, sharps: Sharps = 0 }

pub type Degree = Int where 1 <= it <= 13

pub fn Interval.semitones(self) -> Int {
  [0, 2, 4, 5, 7, 9, 11][(@degree - 1).floor_mod(7)] + @sharps
}

// A chord's intervals. `implied` has the degrees that came along with a higher one, as the ninth
// does with a thirteenth.
pub type Formula { pub readonly intervals: List<Interval>, implied: List<ImpliedDegree> = [] }

type ImpliedDegree = Int where it == 3 or it == 9

pub fn Formula.needs(self, interval: Interval) -> Bool {
  claim result or interval.semitones() is 2 | 4 | 7

  if interval.sharps != 0 { return true }
  interval.degree != 5 and @implied.all(degree => degree != interval.degree)
}

fn Formula.remove(edit self, degree: Int) { @intervals.retain(it => it.degree != degree) }

// This replaces the natural degree but not an altered one, since a chord may have both ♭9 and ♯9.
fn Formula.add(edit self, degree: Int, sharps: Int = 0) {
  @intervals.retain(it => it != Interval { degree })
  @implied.retain(it => it != degree)
  @intervals.push(Interval { degree, sharps })
}

fn Formula.imply(edit self, degree: ImpliedDegree) {
  @add(degree)
  @implied.push(degree)
}

fn Formula.suspend(edit self, degree: Int) {
  @remove(3)
  @add(degree)
}

// The part of a name that hasn't been read yet.
data Reader { rest: Text }

fn Reader.accept(edit self, word: Str) -> Bool {
  @rest = @rest.strip_prefix(word) else return false
  true
}

fn Reader.number(edit self, allowed: [Int]) -> Int? {
  for number in allowed {
    if @accept("{number}") { return number }
  }

  none
}

// A name goes on from its root with a triad, then a number, and then any changes, as in m, 7, b5.
pub fn read_formula(quality: Str) -> Formula? {
  if quality == "5" {
    return Formula { intervals: [1, 5].map(degree => Interval { degree }) }
  }

  var reader = Reader { rest: quality }
  var formula = Formula { intervals: [1, 3, 5].map(degree => Interval { degree }) }

  is_diminished = reader.accept("dim")
  if is_diminished or reader.accept("m") { formula.add(3, sharps: -1) }
  if is_diminished { formula.add(5, sharps: -1) }
  if reader.accept("aug") { formula.add(5, sharps: 1) }

  seventh = if reader.accept("M") { 0 } else if is_diminished { -2 } else { -1 }
  if reader.number([69, 13, 11, 9, 7, 6, 4, 2]) is some(number) { formula.extend(number, seventh) }

  while not reader.rest.is_empty() {
    if not formula.read_change(edit reader) { return none }
  }

  formula
}

// Adds what a number such as the 9 of Cm9 stands for. `seventh` is the sharps of any seventh.
fn Formula.extend(edit self, number: Int, seventh: Int) {
  is_major = @intervals.has(Interval { degree: 3 })
  if number is 7 | 9 | 11 | 13 { @add(7, sharps: seventh) }
  if number is 11 | 13 { @imply(9) }

  // A major third clashes with the eleventh, so players usually leave it out.
  if number == 11 and is_major { @imply(3) }

  match number {
    7 => {}
    4 if is_major => @suspend(4)
    69 => for degree in [6, 9] { @add(degree) }
    else => @add(number)
  }
}

// Reads one change, such as "sus4" or "#11". Returns false if the reader isn't at one.
fn Formula.read_change(edit self, edit reader: Reader) -> Bool {
  if reader.accept("sus") {
    @suspend(reader.number([2, 4]) else 4)
  } else if reader.accept("aug") {
    @add(5, sharps: 1)
  } else if reader.accept("no") {
    @remove(reader.number([3, 5]) else return false)
  } else if reader.accept("#") or reader.accept("add#") {
    @add(reader.number([4, 5, 9, 11]) else return false, sharps: 1)
  } else if reader.accept("b") or reader.accept("addb") {
    @add(reader.number([5, 6, 9, 13]) else return false, sharps: -1)
  } else if reader.accept("add") {
    @add(reader.number([2, 4, 6, 9, 11, 13]) else return false)
  } else {
    return false
  }

  true
}
