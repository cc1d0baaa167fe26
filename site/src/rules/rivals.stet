// Two chains are rivals if a different-vessels mark has a fragment of each.
import ./marks { Chains, Mark }

// The search asks about millions of pairs, so each answer is in a table, by the chains' numbers.
// The row of a chain that's in no such mark is empty.
pub type Rivals { pub readonly chains: Chains, table: List<List<Bool>>, largest: List<Int?> }
  claim every one, mark in @largest {
    every other, its_mark in @largest {
      if one != other and mark is not none and mark == its_mark { is_set(@table, one, other) }
    }
  }

pub spec fn are_marked_apart(marks: [Mark], chains: Chains, one: Int, other: Int) -> Bool {
  one != other and any mark in marks {
    mark.kind == :different
      and mark.ids.any(id => chains.numbers.get(id) == one)
      and mark.ids.any(id => chains.numbers.get(id) == other)
  }
}

pub fn Rivals.new(marks: [Mark], chains: Chains) -> Rivals {
  claim identical(result.chains, chains)
  claim every one: Int {
    every other: Int {
      result.has(one, other) == are_marked_apart(marks, chains, one, other)
    }
  }

  size = chains.numbers.size
  reaches = marks
    .filter(mark => mark.kind == :different)
    .sorted_by(mark => -mark.ids.size)
    .map(mark => chains.reached_by(mark.ids))
  table = List.filled_by(size, one => row_of(one, reaches, size))
  largest = List.filled_by(size, one => reaches.find_where(reach => reach[one]))
  Rivals { chains, table, largest }
}

fn row_of(one: Int, reaches: [List<Bool>], size: Size) -> List<Bool> {
  var own = List<Size>()
  for at, reach in reaches {
    if reach[one] { own.push(at) }
  }

  if own.is_empty() { return [] }
  List.filled_by(size, other => one != other and own.any(at => reaches[at][other]))
}

fn is_set(table: [List<Bool>], row: Int, column: Int) -> Bool {
  0 <= row < table.size and 0 <= column < table[row].size and table[row][column]
}

pub fn Rivals.has(self, one: Int, other: Int) -> Bool { is_set(@table, one, other) }

pub fn Rivals.count(self, chain: Int) -> Int { @table[chain].count(is_rival => is_rival) }

// A number for the largest different-vessels mark that a chain is in.
pub fn Rivals.largest_mark(self, chain: Int) -> Int? { try @largest.get(chain) }

// This takes the ids of two fragments, and not their chains' numbers.
pub fn Rivals.keep_apart(self, one: Int, other: Int) -> Bool {
  @chains.numbers.get(one) is some(first)
    and @chains.numbers.get(other) is some(second)
    and @has(first, second)
}
