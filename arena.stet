// Values that come and go, each found by an id that's never given out again.
//
// std's IdMap does this job too, but a development build checks all of its slots on each add and
// each removal. A `where` on the lists here would do the same, so their rules are claims, which
// never run.

// An id can't tell more slots apart. A Map runs out of memory at this size too.
const max_slots = 0xffff_ffff

// A slot isn't used again after this generation, since starting over would revive its old ids.
const last_generation: u32 = 0xffff_ffff

pub type Id<T> { slot: u32, generation: u32 }

// The generation counts the values that have been removed from the slot.
type Slot<T: Owned> { generation: u32 = 0, value: T? = none }

pub type Arena<T: Owned> { slots: List<Slot<T>> = [], vacant: List<u32> = [] }
  claim @slots.size <= max_slots
  claim every slot in @vacant { slot < @slots.size and @slots[slot].value is none }
  claim @vacant.all_distinct(slot => slot)

pub fn Arena.new() -> Arena<T> {
  claim every id: Id<T> { not result.has(id) }

  Arena {}
}

pub fn Arena.get(self, id: Id<T>) -> edit T? {
  edit slot = try @slots.get(id.slot)
  if slot.generation == id.generation { try slot.value } else { none }
}

pub inline fn Arena.has(self, id: Id<T>) -> Bool { @get(id) is not none }

pub fn Arena.at(self, id: Id<T>) -> edit T { @get(id) else panic("the id's value is in the arena") }

pub fn Arena.add(edit self, take value: T) -> Id<T> {
  claim never panics
  claim @size() == (old self).size() + 1
  claim not (old self).has(result) and identical(@get(result), some(old value))
  claim every id: Id<T> { @has(id) == (id == result or (old self).has(id)) }
  claim every id: Id<T> { id == result or identical(@get(id), (old self).get(id)) }

  slot = @vacant.pop() else {
    if @slots.size == max_slots { out_of_memory() }
    @slots.push(Slot {})
    u32(@slots.size - 1)
  }

  @slots[slot].value = value
  Id { slot, generation: @slots[slot].generation }
}

pub fn Arena.remove(edit self, id: Id<T>) -> T? {
  claim never panics
  claim @size() == (old self).size() - Int(result is not none)
  claim identical(result, (old self).get(id))
  claim every other: Id<T> { @has(other) == (other != id and (old self).has(other)) }
  claim every other: Id<T> { other == id or identical(@get(other), (old self).get(other)) }

  if not @has(id) { return none }
  edit slot = @slots[id.slot]
  if slot.generation < last_generation {
    slot.generation += 1
    @vacant.push(id.slot)
  }

  slot.value.take()
}

// Vacant slots are used first, so this is the most values that the arena has held at once.
pub fn Arena.slot_count(self) -> Size { @slots.size }

// This and `ids` look at every slot.
pub fn Arena.size(self) -> Size { @slots.count(slot => slot.value is not none) }

pub fn Arena.ids(self) -> List<Id<T>> {
  claim never panics
  claim terminates
  claim result.size == @size()
  claim every id: Id<T> { result.has(id) == @has(id) }

  var ids = List<Id<T>>()
  for at, slot in @slots {
    if slot.value is not none { ids.push(Id { slot: u32(at), generation: slot.generation }) }
  }

  ids
}
