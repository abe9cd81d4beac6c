// Output that's written in place. Unlike a list, it needn't be zeroed each time that it's used.

pub data Page { room: List<u8>, size: Size }

pub fn Page.new() -> Page { Page { room: [], size: 0 } }

pub fn Page.bytes(self) -> [u8] { @room[..@size] }

pub spec fn Page.holds(self, bytes: [u8]) -> Bool {
  @size <= @room.size and @room[..@size] == bytes
}

pub fn Page.truncate(edit self, size: Size) { @size = min(@size, size) }

pub fn Page.make_room(edit self, more: Size) {
  claim @size == old @size, (old @room).is_prefix_of(@room), @size + more <= @room.size

  @room.grow_to(@size + more, 0)
}

pub fn Page.add(edit self, bytes: [u8]) {
  claim if old @size <= old @room.size { @holds((old self).bytes() + bytes) }

  @make_room(bytes.size)
  @room[@size..@size + bytes.size].copy_from(bytes)
  @size += bytes.size
}
