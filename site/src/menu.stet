// A right click on the board flips a piece, so it mustn't bring up the browser's menu. The board
// can't see to that itself. By the time that the browser asks, a moth may cover it, or the pointer
// may have left.
import browser

const right_button = 2

var began_on_table = false

task keep_menu_off_the_table {
  document.on_mousedown(
    event => @began_on_table = event.button == right_button and is_on_table(event)
  )
  document.on_contextmenu(event => {
    // The keyboard can ask for a menu too, with no press before it.
    if is_on_table(event) or (@began_on_table and event.button == right_button) {
      event.prevent_default()
    }
  })
}

fn is_on_table(event: Event) -> Bool { event.target?.as<Element>()?.closest(".table") is not none }
