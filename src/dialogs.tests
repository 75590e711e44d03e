import ./families { family_of }
import ./screens { down, escape }

const martins = "Claire† born Paul Anne; Marc born Paul Anne; Marcel born Sophie"

test "/ jumps to a person by part of their name" {
  var screen = screens.open(family_of(martins))
  text = screen.press("/mar")
  expect text.contains("Marc  child of Anne and Paul") and text.contains("Marcel  child of Sophie")
  expect not screen.press("{down}\r").contains("Jump to") and screen.selected_name() == "Marcel"
  _ = screen.press("/clr\r")
  expect screen.selected_name() == "Claire"
}

test "with no match Enter does nothing, letters aren't commands, and Esc goes back" {
  var screen = screens.open(family_of(martins))
  expect screen.press("/qqq\r").contains("Jump to") and not screen.session.has_quit()
  expect not screen.press(escape).contains("Jump to") and screen.selected_name() == "Anne"
}

test "a adds a living person, whose name is trimmed and can't be blank" {
  var screen = screens.open(Chart.new())
  expect screen.press("").contains("The chart is empty.")
  expect screen.press("a  \r").contains("Add a person")
  expect screen.press("Zoé Roux \r").contains("Added Zoé Roux.")
  expect screen.press("aAnn\r").contains("Living.") and screen.selected_name() == "Ann"
}

test "r starts from the present name, and the selection follows the person" {
  var screen = screens.open(family_of("Ann; Bo"))
  expect screen.press("re\r").contains("Renamed Ann to Anne.")
  _ = screen.press("r\x15Zoe\r")
  expect screen.selected_name() == "Zoe" and screen.app.row == 1
}

test "d deletes only after y" {
  var screen = screens.open(family_of("Ann"))
  expect screen.press("d\r").contains("Delete Ann?") and screen.press(escape).contains("1 person")
  expect screen.press("dy").contains("0 people")
}

test "the heirs follow each edit" {
  var screen = screens.open(family_of(martins))
  expect screen.press("/claire\r\r").contains("1 heir at degree 2")
  expect screen.press("l").contains("No living collateral relative.")
  expect screen.press("l").contains("★ Marc")
  expect screen.press("/anne\rdy/marc\r").contains("sibling, half-blood")
}

test "the pick is dropped when that person is marked as living, or deleted" {
  var screen = screens.open(family_of(martins))
  text = screen.press("/claire\r\r/claire\r{each("l", "dy")}")
  expect screen.app.sheet.picked() is none and not text.contains("★")
}
