// Warnings and refusals, which go to standard error.
import io

pub fn warn(message: Str) { io.print_error("onepage: {message}") }

pub fn warn_of_ledger_lines(numbers: [Int], problem: Str) {
  claim io.print_error.calls.size == numbers.size

  for number in numbers { warn("ledger line {number} {problem}") }
}
