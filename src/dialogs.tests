import ./families { family_of }
import ./screens { down, escape }

const martins = "Claire† born Paul Anne; Marc born Paul Anne; Marcel born Sophie"

test "/ jumps to a person by part of their name" {
  var screen = screens.open(family_of(martins))
  text = screen.press("/mar")
  expect text.contains("Marc  child of Anne and Paul") and text.contains("Marcel  child of Sophie")
  expect not screen.press("{down}\r").contains("Jump to") and screen.selected_name() == "Marcel"
  _ = screen.press("/clr\r")
  expect screen.selected_name() == "Claire"
}

test "with no match Enter does nothing, letters aren't commands, and Esc goes back" {
  var screen = screens.open(family_of(martins))
  expect screen.press("/qqq\r").contains("Jump to") and not screen.session.has_quit()
  expect not screen.press(escape).contains("Jump to") and screen.selected_name() == "Anne"
}
