// Prints reports on standard output, each as soon as it's ready.
import io
import printf
import ./report { Report }

pub fn show(name: Str, report: Report) {
  claim if succeeds {
    io.printed() == report.text_for(printf.replace_control_chars(name)).bytes
  }

  io.write_stdout(report.text_for(printf.replace_control_chars(name)))
}

pub fn show_removed(name: Str) {
  io.write_stdout("{printf.replace_control_chars(name)}: removed\n")
}
