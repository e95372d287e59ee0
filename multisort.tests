// A key can't count its calls. So this test marks a record, inside the ordering, once a key should
// have been computed for it, and the key panics if it's given a marked record.
data Probe { group: u8, value: u8, has_group: Bool = false, has_value: Bool = false }

fn group(probe: Probe) -> u8 {
  if probe.has_group { panic("computed twice") } else { probe.group }
}

fn value(probe: Probe) -> u8 {
  if probe.has_value { panic("computed twice") } else { probe.value }
}

test "no insert computes a key again" (batches: List<List<(u8, u8)>>) {
  var ordering = Ordering<Probe>([])
  ordering.then_by("group", group)
  ordering.then_by("value", value)
  for batch in batches {
    ordering.insert_all(batch.map(((a, b)) => Probe { group: a % 8, value: b }))
    groups = ordering.sorted().map(probe => probe.group)
    for edit held in ordering.records {
      edit probe = held else panic("nothing was removed")
      probe.has_group = groups.size > 1
      probe.has_value = groups.count(other => other == probe.group) > 1
    }
  }
}
