import ./helpers { segments_of }

test "the list gives the new name, and adds the old one only if it would be misread" {
  (speakers, renamed, cells): (List<Text>, List<Text>, List<Text>) = each(
    (["A", "B"], ["A=Ann"], ["Ann", "B"]),
    (["A", "B"], ["A=B", "B=A"], ["B (was A)", "A (was B)"]),
    (["A", "B"], ["A=B", "B=C"], ["B (was A)", "C"]),
    (["A", "B"], ["A=?"], ["? (was A)", "B"]),
    (["A", "B"], ["A=B", "B=B (was A)"], ["B (was A) (was A)", "B (was A)"]),
    (["?", "'@b"], ["?=@b"], ["@b (was ?)", "'@b"]),
  )
  segments = segments_of(speakers)
  spellings = Spellings.new(segments, Names.new(naming.read(renamed), segments))
  expect speakers.map(speaker => "{spellings.cell_for(:speaker(speaker))}") == cells
}
