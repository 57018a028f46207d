// Names as a sentence would list them.
pub fn listed(names: [Text]) -> Text {
  if names.size <= 2 { return names.join(" and ") }
  "{names[..names.size - 1].join(", ")} and {names[names.size - 1]}"
}

test listed {
  []                   => ""
  ["A"]                => "A"
  ["A", "B"]           => "A and B"
  ["A", "B", "C"]      => "A, B and C"
  ["A", "B", "C", "D"] => "A, B, C and D"
}
