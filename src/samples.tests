// Makes the files and archives that tests look into.
import random
import streams
import ./stored_files { File }

pub fn stored(contents: [u8]) -> File {
  var at: Size = 0
  stored_files.save(contents.size, () => streams.next_from(contents, edit at))
}

// Bytes that compress, but only by about half.
pub fn noise(size: Size) -> List<u8> {
  var rng = random.new(1)
  List.filled_by(size, _ => u8(rng.below(16)))
}
