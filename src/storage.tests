import sim
import system { FakeDisk, FakeLog }
import tasks
import ./families { family_of }

with Fs, Disk = FakeDisk.new(), Log = FakeLog.new()

fn saved_count() -> Size { open("family.json").1.people.size() }

test "of two editors on one file, the second is told, and overwrites nothing" {
  var first = open("family.json").0, second = open("family.json").0
  expect first.save("family.json", family_of("Ann"), 1) is none
  problem = second.save("family.json", family_of("Bo; Cy"), 1)
  expect problem?.message() == "another program has changed the file"
  expect saved_count() == 1

  expect first.save("family.json", family_of("Ann; Di; Ed"), 2) is none and saved_count() == 3
}

test "a save that failed is made once there's room" {
  var storage = open("family.json").0
  Fs.free_bytes = 0
  expect storage.save("family.json", family_of("Ann"), 1) is not none
  Fs.free_bytes = 1 << 20
  expect storage.save("family.json", family_of("Ann"), 1) is none and saved_count() == 1
}

test "after any fault, the next save succeeds" {
  var storage = open("family.json").0
  simulate(() => { _ = storage.save("family.json", family_of("Ann"), 1) })
  expect storage.save("family.json", family_of("Ann; Bo"), 2) is none and saved_count() == 2
}

test "whatever the disk does, the file is a whole chart, and a save that's reported is there" {
  var storage = open("family.json").0
  var problem = storage.save("family.json", family_of("Ann"), 1)
  simulate(() => {
    problem = storage.save("family.json", family_of("Ann; Bo"), 2)
  })

  Disk.restart(Sim.below(9))
  expect saved_count() == 2 or (saved_count() == 1 and problem is not none)
}

test "whatever the disk does, a rescue file is whole, and one that's reported is there" {
  _ = rescue("earlier")
  var name: Text? = none
  simulate(() => {
    name = some(rescue("the chart")) catch _ { none }
  })

  Disk.restart(Sim.below(9))
  expect Fs.files["kinship-unsaved-1.json"] == "earlier"
  if Fs.files.get("kinship-unsaved-2.json") is some(contents) { expect contents == "the chart" }
  if name is some(kept) { expect Fs.files[kept] == "the chart" }
}

test "a rescue passes over a name that a folder has, and leaves nothing on a full disk" {
  Fs.folders["kinship-unsaved-1.json"] = true
  expect rescue("the chart") == "kinship-unsaved-2.json"
  Fs.free_bytes = 0
  expect rescue("another") fails io.Error { reason: :full, .. }
  expect Fs.files.keys() == ["kinship-unsaved-2.json"]
}

test "rescues at the same time take the first names, one each" {
  charts: List<Text> = ["Ann", "Bo", "Cy"]
  simulate(only: [], () => {
    names = tasks.map(charts, contents => rescue(contents))
    expect names.sorted() == [1, 2, 3].map(number => "kinship-unsaved-{number}.json")
    for at, name in names { expect Fs.files[name] == charts[at] }
  })
}
