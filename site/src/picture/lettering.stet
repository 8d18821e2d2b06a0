// Text that has a backing to fit. Only the browser knows how wide it is in the device's fonts.
import browser

pub view Lettering(text: Str, on.measure: F64) {
  <text y="5" key={text} on.mount={on.measure(element.get_computed_text_length())}>{text}</text>
}
