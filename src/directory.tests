import ./chart { Person }

fn found(typed: Str) -> List<Text> {
  var family = Chart.new()
  for name in ["Luc Martin", "Hélène Roux", "Claire Martin", "Marc Blanc"] {
    _ = family.add(Person { name: chart.Name(name) })
  }

  Directory.new(family).matches(typed).map(person => Text(family.name_of(person)))
}

expect found("") == ["Claire Martin", "Hélène Roux", "Luc Martin", "Marc Blanc"]
expect found("helene") == ["Hélène Roux"] and found("HÉL") == ["Hélène Roux"]
expect found("luc m ") == ["Luc Martin"] and found("Luc martin") == ["Luc Martin"]
expect found("martin luc") == ["Luc Martin"]
expect found("marc")[0] == "Marc Blanc"
expect found("xyz") == []

fn are_alike(name: Str, other: Str) -> Bool {
  var family = Chart.new()
  _ = family.add(Person { name: chart.Name(name) })
  Directory.new(family).has_namesake(other)
}

test "names are alike whatever their case, accents, spaces and punctuation" {
  (name, other) = each(
    ("Jean-Luc Le Gall", "jeanluc legall"),
    ("Nguyễn", "NGUYEN"),
    ("d'Arc", "dʼArc"),
    ("d'Arc", "d´Arc"),
    ("Işık", "IŞIK"),
    ("İpek", "ipek"),
    ("Søren", "SØREN"),
    ("Андрей", "андреи"),
    ("Louis Ⅷ", "Louis VIII"),
    ("?", "?"),
  )

  expect are_alike(name, other) and are_alike(other, name)
}

test "other letters, digits or orders aren't alike" {
  (name, other) = each(
    ("Meyer", "Meier"),
    ("Søren", "Soren"),
    ("Søren", "Sren"),
    ("Jean 1", "Jean 2"),
    ("Luc Martin", "Martin Luc"),
    ("Jean", "Jeanne"),
    ("王伟", "王芳"),
    ("佐々木", "佐木"),
    ("राम", "रमा"),
  )

  expect not are_alike(name, other) and not are_alike(other, name)
}
