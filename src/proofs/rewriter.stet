// Follows the output of a tile, a piece at a time.

part of rewriter

proof fn edit_is_marked(tile: Tile, lengths: Masks, is_scaled: Bool, at: Int) {
  require tile.may_have(lengths), is_marked(edited_masks(tile, lengths, is_scaled), at)

  claim 0 <= at < tile.blocks * bits.block_size
  claim is_marked(tile.references, at) or is_marked(tile.numbers, at)

  (block, k) = (at / bits.block_size, at % bits.block_size)
  prove lengths[block] & ~tile.numbers[block] == 0
  prove not has_bit(lengths[block] & ~tile.numbers[block], k)
  prove has_bit(tile.references[block], k) or has_bit(lengths[block], k)
}

proof fn edits_start_numbers(tile: Tile, lengths: Masks, is_scaled: Bool) {
  require tile.has_whole_numbers(), tile.may_have(lengths)

  claim every start in edited_digits(tile, lengths, is_scaled) {
    starts_number(tile.text, start)
  } by {
    edit_is_marked(tile, lengths, is_scaled, start)
  }
}
