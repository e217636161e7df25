// Finds the least commit above an offset, in time that grows with the logarithm of their number.
import ./covers { Cover }

// A binary tree in a list. Its second half has a leaf for each offset, with the least cover that
// was added there, and node i is the lesser of nodes 2i and 2i + 1.
pub type Tournament { pub readonly offsets: List<Int>, nodes: List<Cover?> }
  claim @nodes.size == 2 * @offsets.size and every node in 1..@offsets.size {
    @nodes[node] == lesser(@nodes[2 * node], @nodes[2 * node + 1])
  }
  claim every j in 0..@offsets.size, i in 0..j { @offsets[i] <= @offsets[j] }

// Makes an empty one, with room for covers at these offsets.
pub fn Tournament.new(offsets: [Int]) -> Tournament {
  claim every offset in offsets { result.offsets.has(offset) }
  claim every slot in 0..result.offsets.size { result.leaf(slot) is none }

  Tournament { offsets: offsets.sorted(), nodes: List<Cover?>.filled(2 * offsets.size, none) }
}

pub fn Tournament.add(edit self, offset: Int, cover: Cover) {
  proved require @offsets.has(offset)
  claim never panics
  claim @offsets == old @offsets
  claim every slot in 0..@offsets.size {
    @leaf(slot) == (old self).leaf(slot)
      or (@offsets[slot] == offset and @leaf(slot) == some(cover))
  }

  claim @matches(offset, cover)
  claim every other: Int, bound: Cover {
    if (old self).matches(other, bound) { @matches(other, bound) }
  }

  spec size = @offsets.size
  var node = @offsets.size + @offsets.partition_point(other => other < offset)
  spec first = node
  while node > 0 {
    invariant 0 <= node <= first and (node == first or node < size) and @nodes.size == 2 * size
    invariant every at in size..2 * size {
      @nodes[at]
        == if at == first and node != first {
          lesser((old @nodes)[at], cover)
        } else {
          (old @nodes)[at]
        }
    }

    invariant every at in 1..size {
      (if at == node { lesser(@nodes[at], cover) } else { @nodes[at] })
        == lesser(@nodes[2 * at], @nodes[2 * at + 1])
    }

    @nodes[node] = lesser(@nodes[node], cover)
    node /= 2
  }
}

pub fn Tournament.least_above(self, offset: Int) -> Cover? {
  claim never panics
  claim terminates
  claim if result is not none {
    any slot in 0..@offsets.size { @offsets[slot] > offset and @leaf(slot) == result }
  }

  claim every slot in 0..@offsets.size {
    if @offsets[slot] > offset { lesser(result, @leaf(slot)) == result }
  }

  // The nodes from `low` up to `high` stand for the leaves that are left.
  var low = @offsets.size + @offsets.partition_point(other => other <= offset), high = @nodes.size
  spec first = low
  var least: Cover? = none
  while low < high {
    decreases high
    invariant 0 <= low <= @nodes.size and 0 <= high <= @nodes.size and (low > 0 or high == 0)
    invariant least is none or any leaf in first..@nodes.size { @nodes[leaf] == least }
    invariant every node in low..high {
      any leaf in first..@nodes.size { @nodes[leaf] == @nodes[node] }
    }

    invariant every leaf in first..@nodes.size {
      lesser(least, @nodes[leaf]) == least
        or any node in low..high { lesser(@nodes[node], @nodes[leaf]) == @nodes[node] }
    }

    if low % 2 == 1 { least = lesser(least, @nodes[low]) }
    if high % 2 == 1 { least = lesser(least, @nodes[high - 1]) }
    low = (low + 1) / 2
    high /= 2
  }

  least
}

fn lesser(one: Cover?, other: Cover?) -> Cover? {
  if one is some(first) and other is some(second) { min(first, second) } else { one else other }
}

// The claims above are written in these terms.

pub spec fn Tournament.leaf(self, slot: Int) -> Cover? {
  if 0 <= slot < @offsets.size { @nodes.get(@offsets.size + slot) else none } else { none }
}

// It has a cover at that offset that's no greater.
pub spec fn Tournament.matches(self, offset: Int, cover: Cover) -> Bool {
  any slot, other in @offsets {
    other == offset and @leaf(slot) is some(least) and least <= cover
  }
}
