// Proves that one step of the reader undoes the writer's, in any lane.

part of streams

// Whether a reader with this state lands on one of a symbol's slots, asks for as many bits as were
// shed, and with those has the earlier state again, whatever bits follow them.
spec fn pops_to(
  state: u16,
  start: Slot,
  spare: Slot,
  shed: BitCount,
  dropped: u16,
  earlier: u16,
) -> Bool {
  opaque
  slot = (state <<% (16 - slot_bits)) / 16
  if not (start <= slot <= start + spare and spare + 1 < slot_count) { return false }
  kept = popped_state(state, u16(spare + 1), u16(slot - start))
  refill_count(kept) == shed and dropped >> shed == 0 and every bits: u16 {
    low_bits(bits, shed) != dropped or refilled(kept, shed, bits) == earlier
  }
}

proof fn step_is_undone(state: u16, start: Slot, spare: Slot, fewest: u16, shed: BitCount) {
  require state >= first_state, start + spare < slot_count, spare + 1 < slot_count
  require fewest == (u32(spare) << 20 | 1 << 19).leading_zeros()
  require shed == fewest + u16((state >> fewest) >> 4 > spare)

  spec kept = state >> shed
  spec pushed = pushed_state(kept, start, spare + 1)

  claim pushed >= first_state
  claim pops_to(pushed, start, spare, shed, low_bits(state, shed), state)

  size = spare + 1
  prove 8 * size <= kept < 16 * size by bits
  prove 8 <= kept / size < 16
  prove pushed >> slot_bits == kept / size and pushed % slot_count == kept % size + start
  prove (pushed <<% (16 - slot_bits)) / 16 == pushed % slot_count
  prove popped_state(pushed, u16(size), u16(kept % size)) == kept
  prove refill_count(kept) == shed by bits
  prove kept <<% shed | low_bits(state, shed) == state by bits
}
