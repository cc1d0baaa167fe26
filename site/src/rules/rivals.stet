// Two chains are rivals if a different-vessels mark has a fragment of each.
import ./marks { Chains, Mark }

// The search asks about millions of pairs, so each answer is in a table, by the chains' numbers.
// The row of a chain that's in no such mark is empty.
pub type Rivals { pub readonly chains: Chains, table: List<List<Bool>> }

pub spec fn are_marked_apart(marks: [Mark], chains: Chains, one: Int, other: Int) -> Bool {
  one != other and any mark in marks {
    mark.kind == :different
      and mark.ids.any(id => chains.numbers.get(id) == one)
      and mark.ids.any(id => chains.numbers.get(id) == other)
  }
}

pub fn Rivals.new(marks: [Mark], chains: Chains) -> Rivals {
  claim identical(result.chains, chains)
  claim every one: Int {
    every other: Int {
      result.has(one, other) == are_marked_apart(marks, chains, one, other)
    }
  }

  size = chains.numbers.size
  reaches = marks.filter_map(mark => {
    if mark.kind == :different { some(chains.reached_by(mark.ids)) } else { none }
  })

  table = List.filled_by(size, one => row_of(one, reaches, size))
  Rivals { chains, table }
}

fn row_of(one: Int, reaches: [List<Bool>], size: Size) -> List<Bool> {
  var own = List<Size>()
  for at, reach in reaches {
    if reach[one] { own.push(at) }
  }

  if own.is_empty() { return [] }
  List.filled_by(size, other => one != other and own.any(at => reaches[at][other]))
}

pub fn Rivals.has(self, one: Int, other: Int) -> Bool {
  0 <= one < @table.size and 0 <= other < @table[one].size and @table[one][other]
}

// This takes the ids of two fragments, and not their chains' numbers.
pub fn Rivals.keep_apart(self, one: Int, other: Int) -> Bool {
  @chains.numbers.get(one) is some(first)
    and @chains.numbers.get(other) is some(second)
    and @has(first, second)
}
