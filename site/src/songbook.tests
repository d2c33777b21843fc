fn earlier_after(texts: Str) -> Text {
  var book = Songbook {}
  for text in texts.split(',') {
    book.open(Song { text })
    expect book.current.text == text
  }

  book.earlier.map(song => song.text).join(",")
}

test "all the songs that were left are kept, with the latest first" {
  expect earlier_after("A,B,C,D,E,F,G,Am,Bm,Cm") == "Bm,Am,G,F,E,D,C,B,A"
}

test "a song that's open, repeated or blank takes no place among them" {
  expect earlier_after("A,B,A,C, ,D,D") == "C,A,B"
  expect earlier_after("A,B,A") == "B"
}
