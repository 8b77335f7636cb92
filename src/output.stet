// Prints reports on standard output, each as soon as it's ready.
import io
import printf
import ./report { Report }

pub fn show(name: Str, result: Report) {
  io.write_stdout(result.text_for(printf.replace_control_chars(name)))
}

pub fn show_removed(name: Str) {
  io.write_stdout("{printf.replace_control_chars(name)}: removed\n")
}
