// What she can see for herself: that some fragments are one vessel, or that no two of them are.
import json { Json }

pub table Kind | label: Str {
  same         | "Same vessel"
  different    | "Different vessels"
}

pub Kind is Json

// It names its fragments by id, so that it follows them through any edit.
pub data Mark is Json { kind: Kind, ids: List<Int> }

pub fn Mark.without(self, id: Int) -> Mark {
  Mark { kind: @kind, ids: @ids.filter(other => other != id) }
}

// A vessel's number for each fragment's id. An undetermined fragment came from some vessel too.
pub type Sorting = Map<Int, Size>

// This is all that a mark means. Chaining follows from it.
pub spec fn Mark.holds_in(self, sorting: Sorting) -> Bool {
  every one in @ids {
    every other in @ids {
      one == other or (sorting.get(one) == sorting.get(other)) == (@kind == :same)
    }
  }
}

pub spec fn all_hold_in(marks: [Mark], sorting: Sorting) -> Bool {
  every mark in marks { mark.holds_in(sorting) }
}

// They don't make any two fragments both the same vessel and different ones.
pub spec fn could_all_hold(marks: [Mark]) -> Bool {
  any sorting: Sorting { all_hold_in(marks, sorting) }
}

pub proof fn one_sorting_is_enough(marks: [Mark], sorting: Sorting) {
  require all_hold_in(marks, sorting)

  claim could_all_hold(marks)
}

// Fragments that are chained together have one number. One that's chained to none has its own.
pub type Chains { pub readonly numbers: Sorting }
  claim every _, number in @numbers { number < @numbers.size }

pub fn Chains.new(ids: [Int]) -> Chains {
  claim every id: Int { result.numbers.has(id) == ids.has(id) }
  claim every one, first in result.numbers {
    every other, second in result.numbers { one == other or first != second }
  }

  var numbers: Sorting = Map()
  for id in ids {
    if not numbers.has(id) { numbers[id] = numbers.size }
  }

  Chains { numbers }
}

pub fn Chains.of(self, id: Int) -> Size { @numbers[id] }

// For each number, whether that chain has one of these fragments.
pub fn Chains.reached_by(self, ids: [Int]) -> List<Bool> {
  claim result.size == @numbers.size
  claim every id in ids { @numbers.has(id) }
  claim every number, is_reached in result {
    is_reached == any id in ids { @numbers.get(id) == number }
  }

  var reached = List.filled(@numbers.size, false)
  for id in ids { reached[@of(id)] = true }
  reached
}

// The sorting has each chain in one vessel.
pub spec fn Chains.are_whole_in(self, sorting: Sorting) -> Bool {
  every one, first in @numbers {
    every other, second in @numbers {
      if first == second { sorting.get(one) == sorting.get(other) }
    }
  }
}

// Each chain that had one of the mark's fragments has taken the number of the first one's.
pub spec fn Chains.is_linked(self, before: Chains, mark: Mark) -> Bool {
  every id: Int {
    @numbers.get(id)
      == if any marked in mark.ids { before.numbers.get(marked) == before.numbers.get(id) } {
        before.numbers.get(mark.ids[0])
      } else {
        before.numbers.get(id)
      }
  }
}

// Makes one chain of all those that have one of the mark's fragments.
pub fn Chains.link(edit self, mark: Mark) {
  proved require mark.kind == :same
  claim @is_linked(old self, mark)
  claim every id: Int { @numbers.has(id) == (old @numbers).has(id) }

  // The mark holds, and no chain is broken.
  claim mark.holds_in(@numbers) and (old self).are_whole_in(@numbers)

  // Nothing is chained that the mark leaves free to be apart.
  claim every sorting: Sorting {
    if (old self).are_whole_in(sorting) and mark.holds_in(sorting) { @are_whole_in(sorting) }
  }

  joint = @of(mark.ids.first() else return)
  if mark.ids.all(id => @of(id) == joint) { return }
  reached = @reached_by(mark.ids)
  for _, edit number in @numbers {
    if reached[number] { number = joint }
  }
}

// Two of the fragments in `ids` that the marks make both the same vessel and different ones.
pub fn contradiction(marks: [Mark], ids: [Int]) -> (Int, Int)? {
  proved require every mark in marks {
    every id in mark.ids { ids.has(id) }
  }

  claim (result is none) == could_all_hold(marks)

  var chains = Chains(ids)
  for done, mark in marks {
    invariant every id in ids { chains.numbers.has(id) }
    invariant every earlier in marks[..done] {
      if earlier.kind == :same { earlier.holds_in(chains.numbers) }
    }

    invariant every sorting: Sorting {
      if all_hold_in(marks, sorting) { chains.are_whole_in(sorting) }
    }

    if mark.kind == :same { chains.link(mark) }
  }

  for mark in marks {
    if mark.kind == :different and chains.chained_pair(mark.ids) is some(pair) { return pair }
  }

  prove all_hold_in(marks, chains.numbers)
  none
}

fn Chains.chained_pair(self, ids: [Int]) -> (Int, Int)? {
  claim match result {
    some((one, other)) =>
      one != other and ids.has(one) and ids.has(other) and @numbers.get(one) == @numbers.get(other)
    none => every one in ids {
      every other in ids { one == other or @numbers.get(one) != @numbers.get(other) }
    }
  }

  var first_in_chain = Map<Size, Int>()
  for done, id in ids {
    invariant every number, first in first_in_chain {
      ids.has(first) and @numbers.get(first) == number
    }

    invariant every earlier in ids[..done] {
      @numbers.get(earlier) is some(number) and first_in_chain.get(number) == earlier
    }

    first = first_in_chain.get_or_insert(@of(id), id)
    if first != id { return (first, id) }
  }

  none
}
