test "the example births each get a colour of their own" {
  labels = ["Nimowei Yaumoni", "Weimo Niyau", "Momowei Niniyau Moni"]
  expect Set.of(labels.map(label => Ground.for_name(Phrase { label, marks: [] }))).size == 3
}
