import ./helpers { segments_of }

test "the list gives the new name, and adds the old one only if it would be misread" {
  (speakers, renamed, cells): (List<Text>, List<Text>, List<Text>) = each(
    (["A", "B"], ["A=Ann"], ["Ann", "B"]),
    (["A", "B"], ["A=B", "B=A"], ["B (was A)", "A (was B)"]),
    (["A", "B"], ["A=B", "B=C"], ["B (was A)", "C"]),
    (["A", "B"], ["A=?"], ["? (was A)", "B"]),
    (["A", "B"], ["A=B", "B=B (was A)"], ["B (was A) (was A)", "B (was A)"]),
    (["?", "'@b"], ["?=@b"], ["@b (was ?)", "'@b"]),
  )
  segments = segments_of(speakers)
  spellings = Spellings.new(segments, Names.new(naming.read(renamed), segments))
  expect speakers.map(speaker => "{spellings.cell_for(:speaker(speaker))}") == cells
}

test "an original name wins over a shown one, and otherwise an escaped name over a plain one" {
  (speakers, renamed, meant): (List<Text>, List<Text>, Text) = each(
    (["'@a", "@a"], [], "@a"),
    (["A", "'@a"], ["A=@a", "'@a=B"], "'@a"),
    (["A", "B"], ["A='@a", "B=@a"], "B"),
  )
  segments = segments_of(each(speakers, speakers.reversed()))
  spellings = Spellings.new(segments, Names.new(naming.read(renamed), segments))
  expect spellings.speaker_for("'@a") == meant
}
