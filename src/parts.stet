// Divides an oversized file into parts, which are numbered from 1.
import ./device { FileLimit }

pub type FileSize = Int where it >= 0

pub data Range { start: Int, size: Int }

pub fn count(file_size: FileSize, max_size: FileLimit) -> Int { file_size.ceil_div(max_size) }

pub fn range(file_size: FileSize, max_size: FileLimit, number: Int) -> Range {
  require 1 <= number <= count(file_size, max_size)

  // **Parts fit.** No part is empty, or too large for the device.
  claim 1 <= result.size <= max_size

  start = (number - 1) * max_size
  Range { start, size: min(file_size - start, max_size) }
}

// **Parts join.** They cover the file from its first byte to its last, with no gap or overlap.
pub proof fn parts_join(file_size: FileSize, max_size: FileLimit, number: Int) {
  require 1 <= number <= count(file_size, max_size)

  spec part = range(file_size, max_size, number)
  claim if number == 1 { part.start == 0 }
  claim part.start + part.size
    == if number == count(file_size, max_size) {
      file_size
    } else {
      range(file_size, max_size, number + 1).start
    }
}

pub proof fn no_file_is_left_without_parts(file_size: FileSize, max_size: FileLimit) {
  claim file_size == 0 or count(file_size, max_size) >= 1
}

expect (count(8_192, 4_096), count(8_193, 4_096)) == (2, 3)
expect range(8_193, 4_096, 3) == Range { start: 8_192, size: 1 }
expect range(5 << 30, (1 << 32) - 1, 2) == Range { start: (1 << 32) - 1, size: (1 << 30) + 1 }
