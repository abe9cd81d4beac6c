// Output that's written in place. Unlike a list, it needn't be zeroed each time that it's used.

pub data Page { room: List<u8>, size: Size }

pub fn Page.new() -> Page { Page { room: [], size: 0 } }

pub fn Page.bytes(self) -> [u8] { @room[..@size] }

pub fn Page.truncate(edit self, size: Size) { @size = min(@size, size) }

pub fn Page.make_room(edit self, more: Size) { @room.grow_to(@size + more, 0) }

pub fn Page.add(edit self, bytes: [u8]) {
  @make_room(bytes.size)
  @room[@size..@size + bytes.size].copy_from(bytes)
  @size += bytes.size
}
