// Holds one key's values for a run of rows. cache.stet says how pages, and their two forms, fit in.

const line_size = 16
pub const page_size = line_size * line_size

// Which of a page's slots a row has.
pub type Offset = Int where 0 <= it < page_size

pub type Slot<K: Owned> = unknown | known(K?)

// A packed page's slots are in a List, since an array would be built on the stack, however large
// its values are. The list may stop short, and the slots past its end are then unknown.
pub type Page<K: Owned> = packed(List<Slot<K>>) | boxed(Box<Boxes<K>>)

// The boxes are in shared lines, so that a change copies few of the pointers too.
type Boxes<K: Owned> { lines: [Frozen<[Frozen<K?>?; line_size]>; line_size] }

pub fn Page.new() -> Page<K> {
  claim every at: Int { result.slot(at) is :unknown }

  :packed([])
}

pub spec fn Page.slot(self, at: Int) -> Slot<K> {
  if not (0 <= at < page_size) { return :unknown }
  match self {
    :packed(slots) => if at < slots.size { slots[at] } else { :unknown }
    :boxed(boxes) => if boxes.at(at) is some(box) { :known(box.value) } else { :unknown }
  }
}

pub fn Page.has(self, at: Offset) -> Bool {
  claim result == (@slot(at) is :known(_))

  match self {
    :packed(slots) => at < slots.size and slots[at] is :known(_)
    :boxed(boxes) => boxes.at(at) is not none
  }
}

// Returns the value in a slot, or none if that's missing.
pub fn Page.value(self, at: Offset) -> read K? {
  claim @slot(at) is :known(held) and identical(held, result)

  match self {
    :packed(slots) => if slots[at] is :known(value) { return value }
    :boxed(boxes) => if boxes.at(at) is some(box) { return box.value }
  }

  panic("a row's key is computed before the row is compared")
}

// Changes one slot. `is_first` says whether this is the first page of its cache.
pub fn Page.set<K: Copy + Owned>(edit self, at: Offset, take slot: Slot<K>, is_first: Bool) {
  claim every other: Int {
    identical(@slot(other), if other == at { old slot } else { (old self).slot(other) })
  }

  match edit self {
    :packed(slots) => {
      // The first page grows bit by bit, which keeps a small table small. Any other is small beside
      // the rows before it, so it takes its full size at once.
      if at >= slots.size {
        slots.grow_to(if is_first { at + 1 } else { page_size }, :unknown)
      }

      slots[at] = slot
    }
    :boxed(boxes) => boxes.set(at, slot)
  }
}

pub fn Page.as_packed<K: Copy + Owned>(self) -> Page<K> {
  claim every at: Int { identical(result.slot(at), @slot(at)) }

  :boxed(boxes) = self else return self
  :packed(List.filled_by(page_size, at => boxes.slot(at)))
}

pub fn Page.as_boxed<K: Copy + Owned>(self) -> Page<K> {
  claim every at: Int { identical(result.slot(at), @slot(at)) }

  :packed(slots) = self else return self
  var boxes = Boxes<K> { lines: [Frozen.of([none; line_size]); line_size] }
  for at, slot in slots {
    invariant every other in 0..page_size {
      identical(boxes.slot(other), if other < at { slots[other] } else { :unknown })
    }

    if slot is :known(_) { boxes.set(at, slot) }
  }

  :boxed(Box.of(boxes))
}

fn Boxes.at(self, at: Offset) -> read Frozen<K?>? { @lines[at / line_size][at % line_size] }

fn Boxes.slot<K: Copy + Owned>(self, at: Offset) -> Slot<K> {
  if @at(at) is some(box) { :known(box.value) } else { :unknown }
}

fn Boxes.set<K: Copy + Owned>(edit self, at: Offset, take slot: Slot<K>) {
  var box: Frozen<K?>? = match take slot {
    :known(value) => Frozen<K?>.of(value)
    :unknown => none
  }

  @lines[at / line_size].edit_value(line => swap(edit line[at % line_size], edit box))
}
