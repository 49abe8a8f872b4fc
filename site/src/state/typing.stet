// A typed number only counts once its field is left, and is lost if the field is removed first.
import browser

pub fn finish() {
  if browser.document.active_element?.as<HTMLInputElement>() is some(field) { field.blur() }
}
