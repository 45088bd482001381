// How much memory there is to spare, and what the tables that hold the state will take of it.
import runtime

// In bytes, for each entry of a set of station-hours and for each slot of its index. They were
// measured, and test/memory_room.py fails if they're far too low.
const set_entry_size = 23
const index_slot_size = 8
const queue_slot_size = 12

// What the state may still grow by before the server is full, which the engine puts at 70%.
pub fn room() -> Size {
  Size(max(limit() / 100 * 70 - (runtime.read(:memory_long_lived) else 0), 0))
}

pub fn limit() -> Size { Size(runtime.read(:memory_limit) else Size.max_items()) }

// What a set of station-hours takes for `added` more. `most` is the most that it has ever had.
pub fn set_growth(size: Size, most: Size, added: Size) -> Int {
  added * set_entry_size + new_slots(size, most, added) * index_slot_size
}

// The same for a queue of them.
pub fn queue_growth(size: Size, most: Size, added: Size) -> Int {
  new_slots(size, most, added) * queue_slot_size
}

// A table doubles its slots whenever they run out, and keeps them as it empties.
fn new_slots(size: Size, most: Size, added: Size) -> Int {
  slots_for(max(size + added, most)) - slots_for(most)
}

fn slots_for(entries: Int) -> Int { 1 << max(entries - 1, 0).bit_width() }

expect [0, 1, 2, 3, 4, 5, 1024, 1025].map(n => slots_for(n)) == [1, 1, 2, 4, 4, 8, 1024, 2048]

expect (new_slots(8, 8, 0), new_slots(8, 8, 1), new_slots(8, 9, 8), new_slots(5, 8, 20))
  == (0, 8, 0, 24)
