// Two chains are rivals if a different-vessels mark has a fragment of each.
import ./marks { Chains, Mark, Sorting }
import ./ruling { Verdict, are_kept }

// The search asks about millions of pairs, so each answer is in a table, by the chains' numbers.
// The row of a chain that's in no such mark is empty.
pub type Rivals { pub readonly chains: Chains, table: List<List<Bool>>, largest: List<Int?> }
  claim every one, row in @table {
    every other, is_rival in row {
      if is_rival { one != other and is_set(@table, other, one) }
    }
  }

  claim every one, mark in @largest {
    every other, its_mark in @largest {
      if one != other and mark is not none and mark == its_mark { is_set(@table, one, other) }
    }
  }

pub spec fn are_marked_apart(marks: [Mark], chains: Chains, one: Int, other: Int) -> Bool {
  one != other and any mark in marks {
    mark.kind == :different
      and mark.ids.any(id => chains.numbers.get(id) == one)
      and mark.ids.any(id => chains.numbers.get(id) == other)
  }
}

pub fn Rivals.new(marks: [Mark], chains: Chains) -> Rivals {
  claim identical(result.chains, chains)
  claim every one: Int {
    every other: Int {
      result.keep_chains_apart(one, other) == are_marked_apart(marks, chains, one, other)
    }
  }

  size = chains.numbers.size
  reaches = reaches_of(marks, chains)
  prove every one in 0..size {
    every other in 0..size {
      are_marked_apart(marks, chains, one, other)
        == (one != other and any reach in reaches { reach[one] and reach[other] })
    }
  }

  table = List.filled_by(size, one => row_of(one, reaches, size))
  largest = List.filled_by(size, one => reaches.find_where(reach => reach[one]))
  Rivals { chains, table, largest }
}

// The chains that each different-vessels mark reaches, with the largest mark first.
fn reaches_of(marks: [Mark], chains: Chains) -> List<List<Bool>> {
  claim every reach in result {
    any mark in marks { is_reach_of(reach, mark, chains) }
  }

  claim every mark in marks {
    mark.kind == :same or any reach in result { is_reach_of(reach, mark, chains) }
  }

  in_order = marks.sorted_by(mark => -mark.ids.size)
  var reaches = List<List<Bool>>()
  for done, mark in in_order {
    invariant every reach in reaches {
      any other in marks { is_reach_of(reach, other, chains) }
    }

    invariant every other in in_order[..done] {
      other.kind == :same or any reach in reaches { is_reach_of(reach, other, chains) }
    }

    if mark.kind == :different { reaches.push(chains.reached_by(mark.ids)) }
  }

  reaches
}

spec fn is_reach_of(reach: [Bool], mark: Mark, chains: Chains) -> Bool {
  mark.kind == :different
    and reach.size == chains.numbers.size
    and every number, is_reached in reach {
      is_reached == mark.ids.any(id => chains.numbers.get(id) == number)
    }
}

fn row_of(one: Int, reaches: [List<Bool>], size: Size) -> List<Bool> {
  proved require 0 <= one < size and reaches.all(reach => reach.size == size)
  claim result.size <= size
  claim every other in 0..size {
    (other < result.size and result[other])
      == (one != other and any reach in reaches { reach[one] and reach[other] })
  }

  var own = List<Size>()
  for at, reach in reaches {
    invariant every done in own { done < at and reaches[done][one] }
    invariant every done in 0..at {
      if reaches[done][one] { own.has(done) }
    }

    if reach[one] { own.push(at) }
  }

  if own.is_empty() { return [] }
  List.filled_by(size, other => one != other and own.any(at => reaches[at][other]))
}

fn is_set(table: [List<Bool>], row: Int, column: Int) -> Bool {
  0 <= row < table.size and 0 <= column < table[row].size and table[row][column]
}

pub fn Rivals.keep_chains_apart(self, one: Int, other: Int) -> Bool { is_set(@table, one, other) }

pub fn Rivals.count(self, chain: Int) -> Int { @table[chain].count(is_rival => is_rival) }

// A number for the largest different-vessels mark that a chain is in.
pub fn Rivals.largest_mark(self, chain: Int) -> Int? { try @largest.get(chain) }

pub fn Rivals.keep_fragments_apart(self, one_id: Int, other_id: Int) -> Bool {
  @chains.numbers.get(one_id) is some(first)
    and @chains.numbers.get(other_id) is some(second)
    and @keep_chains_apart(first, second)
}

pub spec fn Rivals.are_apart_in(self, sorting: Sorting) -> Bool {
  every one, first in @chains.numbers {
    every other, second in @chains.numbers {
      if @keep_chains_apart(first, second) { sorting.get(one) != sorting.get(other) }
    }
  }
}

// To keep the marks in force is just to keep each chain whole, and apart from its rivals.
pub spec fn Rivals.follow(self, verdicts: [Verdict]) -> Bool {
  every sorting: Sorting {
    are_kept(verdicts, sorting) == (@chains.are_whole_in(sorting) and @are_apart_in(sorting))
  }
}

pub proof fn they_follow_the_verdicts(rivals: Rivals, marks: [Mark], verdicts: [Verdict]) {
  require verdicts.size == marks.size and are_kept(verdicts, rivals.chains.numbers)
  require every at, mark in marks {
    verdicts[at].mark == mark
      and (mark.kind == :same or verdicts[at].objection is none)
      and mark.ids.all(id => rivals.chains.numbers.has(id))
  }

  require every sorting: Sorting {
    if are_kept(verdicts, sorting) { rivals.chains.are_whole_in(sorting) }
  }

  require every one: Int {
    every other: Int {
      rivals.keep_chains_apart(one, other) == are_marked_apart(marks, rivals.chains, one, other)
    }
  }

  claim rivals.follow(verdicts)

  prove every sorting: Sorting {
    if are_kept(verdicts, sorting) { rivals.are_apart_in(sorting) }
  }

  prove every sorting: Sorting {
    every at, verdict in verdicts {
      if rivals.chains.are_whole_in(sorting)
          and rivals.are_apart_in(sorting)
          and verdict.objection is none {
        verdict.mark.holds_in(sorting)
      }
    }
  } by {
    a_mark_holds(rivals, marks, marks[at], sorting)
  }
}

proof fn a_mark_holds(rivals: Rivals, marks: [Mark], mark: Mark, sorting: Sorting) {
  require marks.has(mark) and mark.holds_in(rivals.chains.numbers)
  require every id in mark.ids { rivals.chains.numbers.has(id) }
  require rivals.chains.are_whole_in(sorting) and rivals.are_apart_in(sorting)
  require every one: Int {
    every other: Int {
      rivals.keep_chains_apart(one, other) == are_marked_apart(marks, rivals.chains, one, other)
    }
  }

  claim mark.holds_in(sorting)

  prove every one in mark.ids {
    every other in mark.ids {
      if one != other and mark.kind == :different { sorting.get(one) != sorting.get(other) }
    }
  } by {
    (first, second) = (rivals.chains.numbers[one], rivals.chains.numbers[other])
    prove are_marked_apart(marks, rivals.chains, first, second)
  }
}
