// The entries that have work left, in the order of their turns.
import sorted { SortedMap }
import ./events { EntryId }

// The fields are compared in this order. So no priority brings a retry before a first try. Within
// a round, bad stretches wait for what has never been read, and what was skipped waits until all
// the easier data has been taken.
pub data Turn { round: Size, is_reread: Bool, is_skipped: Bool, rank: Int }

type Place = (Size, Bool, Bool, Int, EntryId)

fn place_of(turn: Turn, id: EntryId) -> Place {
  (turn.round, turn.is_reread, turn.is_skipped, turn.rank, id)
}

pub type Queue { pub readonly turns: List<Turn?>, order: SortedMap<Place, ()> }
  claim @order.is_valid()
  claim every id in 0..@turns.size {
    if @turns[id] is some(turn) {
      any held in @order.entries() { held.key == place_of(turn, id) }
    }
  }
  claim every held in @order.entries() {
    held.key.4 < @turns.size
      and @turns[held.key.4] is some(turn)
      and held.key == place_of(turn, held.key.4)
  }

pub fn Queue.new() -> Queue {
  claim result.turns.is_empty()

  Queue { turns: [], order: SortedMap.new() }
}

// Adds the next entry.
pub fn Queue.push(edit self, turn: Turn?) {
  claim @turns == old @turns + [turn]

  @turns.push(none)
  @set(@turns.size - 1, turn)
}

pub fn Queue.set(edit self, id: EntryId, turn: Turn?) {
  require id < @turns.size
  claim @turns.size == old @turns.size
  claim every each in 0..@turns.size {
    @turns[each] == if each == id { turn } else { (old @turns)[each] }
  }

  if @turns[id] is some(before) { _ = @order.remove(place_of(before, id)) }
  if turn is some(now) { _ = @order.put(place_of(now, id), ()) }
  @turns[id] = turn
}

pub fn Queue.first(self) -> EntryId? {
  claim if result is none {
    every turn in @turns { turn is none }
  }

  claim if result is some(id) {
    id < @turns.size and @turns[id] is some(first) and every turn in @turns {
      if turn is some(other) { first.round <= other.round }
    }
  }

  claim if result is some(id) and @turns[id] is some(first) {
    every turn in @turns {
      if turn is some(other) and other.round == first.round {
        (first.is_reread, first.is_skipped, first.rank)
          <= (other.is_reread, other.is_skipped, other.rank)
      }
    }
  }

  (try @order.first()).key.4
}
