// Says where two files differ, given the whole of both. Only claims use this, since the code that
// they judge has just a block of each at a time.

pub data WholeFiles { left: List<u8>, right: List<u8> }

// The files are equal at the byte that's this far before their last.
pub spec fn WholeFiles.match_from_end(self, back: Int) -> Bool {
  @left.get(@left.size - 1 - back) == @right.get(@right.size - 1 - back)
}

// How many bytes are set aside: if the sizes differ, all those that the two share at their ends.
pub spec fn WholeFiles.ending(self) -> Int {
  claim 0 <= result <= min(@left.size, @right.size)

  if @left.size == @right.size { return 0 }
  shorter = min(@left.size, @right.size)
  range_list(0, shorter).find_where(back => not @match_from_end(back)) else shorter
}

pub spec fn WholeFiles.left_end(self) -> Int { @left.size - @ending() }
pub spec fn WholeFiles.right_end(self) -> Int { @right.size - @ending() }

// With the ending set aside, the files have different bytes here, or just one reaches this far.
pub spec fn WholeFiles.differ_at(self, at: Int) -> Bool {
  0 <= at < max(@left_end(), @right_end())
    and (at >= min(@left_end(), @right_end()) or @left[at] != @right[at])
}

// Setting the ending aside never makes two different files look the same.
pub proof fn different_files_differ_somewhere(files: WholeFiles) {
  require files.left != files.right
  claim any at in 0..max(files.left.size, files.right.size) { files.differ_at(at) }
}

pub proof fn ending_stops_at_mismatch(files: WholeFiles, count: Int) {
  require files.left.size != files.right.size
  require 0 <= count < min(files.left.size, files.right.size)
  require every back in 0..count { files.match_from_end(back) }
  require not files.match_from_end(count)
  claim files.ending() == count
}
