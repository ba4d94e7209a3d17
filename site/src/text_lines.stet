// Takes someone to a line of a textarea.
import browser
import ../../share/notebook

// Selects a line, counting from 1, and brings it into view.
pub fn select(field: HTMLTextAreaElement, number: Int) {
  text = field.value
  (from, to) = notebook.span_of_line(text, number) else return
  field.focus(prevent_scroll: true)
  field.set_selection_range(text[..from].utf16_size(), text[..to].utf16_size())

  // A browser doesn't scroll to a selection that code has made.
  field.scroll_top = height_of(text[..from], field) - field.client_height / 2
  field.scroll_into_view(block: :center)
}

// Long lines wrap, so this has a copy of the field lay the text out.
fn height_of(text: Str, field: HTMLTextAreaElement) -> Int {
  stand_in = field.clone_node().as<HTMLTextAreaElement>() else panic("a copy has the same tag")
  stand_in.value = text
  stand_in.style.set_property("height", "0")
  stand_in.style.set_property("min-height", "0")
  field.after(stand_in)
  height = stand_in.scroll_height
  stand_in.remove()
  height
}
