// A Frozen is copied when it's edited, unless nothing else holds it. So the bytes that an edit
// allocates tell whether the ordering still has one, in a record or as a key's value.

import multisort { Ordering }
import sim
import ./helpers { itself }

const photo_size = 10_000

type Photo = Frozen<List<u8>>

fn photo_of(shade: u8) -> Photo { Frozen.of(List.filled(photo_size, shade)) }

fn constant(_photo: Photo) -> Int { 0 }

fn is_shared(edit photo: Photo) -> Bool {
  sim.bytes_allocated(() => photo.edit_value(pixels => pixels[0] += 1)) >= photo_size
}

type Call = remove | remove_all | remove_most | replace | replace_all | remove_other

test "the ordering lets go of a removed or replaced record, and of its key values" {
  var photo = photo_of(0)
  var ordering = Ordering<Photo>([copy photo, photo_of(1), photo_of(2), photo_of(3), photo_of(4)])
  ordering.then_by("constant", constant)
  ordering.then_by("photo", itself)

  // An earlier edit changes how the values are stored.
  if each(false, true) { ordering.replace(4, photo_of(4)) }

  call = each(Call.all)
  match call {
    :remove => ordering.remove(0)
    :remove_all => ordering.remove_all([1, 0])
    :remove_most => ordering.remove_all([0, 1, 2, 3])  // This drops the empty rows too.
    :replace => ordering.replace(0, photo_of(5))
    :replace_all => ordering.replace_all([(1, photo_of(5)), (0, photo_of(6))])
    :remove_other => ordering.remove(1)
  }

  expect is_shared(edit photo) == (call == :remove_other)
  expect ordering.size() > 0  // This keeps the ordering alive until now.
}
