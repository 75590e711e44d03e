import ./chart { Person }

fn found(typed: Str) -> List<Text> {
  var family = Chart.new()
  for name in ["Luc Martin", "Hélène Roux", "Claire Martin", "Marc Blanc"] {
    _ = family.add(Person { name: chart.Name(name) })
  }

  Directory.new(family).matches(typed).map(person => Text(family.name_of(person)))
}

expect found("") == ["Claire Martin", "Hélène Roux", "Luc Martin", "Marc Blanc"]
expect found("helene") == ["Hélène Roux"] and found("HÉL") == ["Hélène Roux"]
expect found("luc m ") == ["Luc Martin"] and found("Luc martin") == ["Luc Martin"]
expect found("martin luc") == ["Luc Martin"]
expect found("marc")[0] == "Marc Blanc"
expect found("xyz") == []
