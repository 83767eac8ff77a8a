// The pairs that the tests have exercised, as one bit for each.
import bitset { BitSet }
import ./pairs { Pair, Pairs }
import ./program { AssignmentId, ReadId }

// The pair that a read last exercised. Most reads get their value from the same assignment as the
// time before, and then there's nothing to look up.
data Latest { assignment: AssignmentId, bit: Size }

// It can't be copied, so no code can go back to an earlier one.
pub unique type Coverage { pub readonly pairs: read Pairs, bits: BitSet, latest: List<Latest?> }
  claim every read, cached in @latest {
    if cached is some(last) {
      last.bit < @pairs.all.size
        and @pairs.all[last.bit].assignment == last.assignment
        and @pairs.all[last.bit].read == read
        and @bits.has(last.bit)
    }
  }

pub fn Coverage.new(pairs: Pairs, read_count: Size) -> Coverage {
  claim result.pairs == pairs
  claim every bit: Int { not result.is_covered(bit) }

  Coverage { pairs, bits: BitSet.new(), latest: List.filled(read_count, none) }
}

// `bit` is the pair's position in the table.
pub fn Coverage.is_covered(self, bit: Int) -> Bool { @bits.has(bit) }

pub spec fn Coverage.keeps(self, earlier: Coverage) -> Bool {
  @pairs == earlier.pairs and every bit in 0..@pairs.all.size {
    if earlier.is_covered(bit) { @is_covered(bit) }
  }
}

pub fn Coverage.covered_count(self) -> Size { @bits.count() }

// Notes that a read received an assignment's value.
pub inline fn Coverage.record(edit self, assignment: AssignmentId, read: ReadId) {
  claim @pairs == old @pairs

  // That pair is now covered, and no other gets the credit, even one that has the same read or the
  // same assignment.
  claim any own, pair in @pairs.all {
    pair == Pair { assignment, read } and every bit: Int {
      @is_covered(bit) == ((old self).is_covered(bit) or bit == own)
    }
  }

  if @latest[read] is some(last) and last.assignment == assignment { return }
  bit = @pairs.find(Pair { assignment, read }) else panic("the search missed a pair")
  @bits.add(bit)
  @latest[read] = Latest { assignment, bit }
}
