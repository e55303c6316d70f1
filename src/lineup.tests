// Address 1 is in the usual line "t", and has been put off as a variant in the group "v".
fn with_one_variant() -> Lineup {
  var lineup = Lineup(1)
  for id in 0..2 {
    lineup.join(id, "t")
    expect lineup.next_usual() == id and lineup.admit_variant(id, "v") == (id == 0)
  }

  lineup
}

fn in_group(precedes_find: Bool) -> Variant {
  Variant { original: 0, parts: ["v"], group: "v", precedes_find }
}

test "a result counts against an address's group if it's a variant, or else its usual line" {
  var lineup = with_one_variant()
  is_variant = each(false, true)
  line = lineup.line_of(1, if is_variant { in_group(precedes_find: false) } else { none })
  lineup.record(line, each(:rated(:empty), :dead_end))
  expect lineup.spare.is_abandoned("v") == is_variant
  expect lineup.usual.is_abandoned("t") == not is_variant
}

test "a variant that came before a find doesn't have its group abandoned" {
  var lineup = with_one_variant()
  line = lineup.line_of(1, in_group(precedes_find: true))
  lineup.record(line, each(:rated(:empty), :excused(:redirect), :dead_end, :trouble))
  expect lineup.next_spare() == 1
}
