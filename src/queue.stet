// The entries that have work left, in the order of their turns.
import sorted { SortedMap }
import ./events { EntryId }

// The fields are compared in this order. So no priority brings a retry before a first try, and
// within a round, what was skipped waits until all the easier data has been taken.
pub data Turn { round: Size, is_skipped: Bool, rank: Int }

type Place = (Size, Bool, Int, EntryId)

fn place_of(turn: Turn, id: EntryId) -> Place { (turn.round, turn.is_skipped, turn.rank, id) }

pub type Queue { pub readonly turns: List<Turn?>, order: SortedMap<Place, ()> }

pub fn Queue.new() -> Queue { Queue { turns: [], order: SortedMap.new() } }

// Adds the next entry.
pub fn Queue.push(edit self, turn: Turn?) {
  @turns.push(none)
  @set(@turns.size - 1, turn)
}

pub fn Queue.set(edit self, id: EntryId, turn: Turn?) {
  require id < @turns.size

  if @turns[id] is some(before) { _ = @order.remove(place_of(before, id)) }
  if turn is some(now) { _ = @order.put(place_of(now, id), ()) }
  @turns[id] = turn
}

pub fn Queue.first(self) -> EntryId? { (try @order.first()).key.3 }
