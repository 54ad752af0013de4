// Rules that compare two calls.

import ./seamless { Layout, Options, heal, heal_each }

// Naming the source that was reported gives the same report and the same samples.
pub fn naming_repeats_a_repair(
  samples: [u16],
  layout: Layout,
  mask: [u8],
  options: Options,
) -> Bool {
  claim result

  var first = copy samples, again = copy samples
  repair = heal(edit first, layout, mask, options) catch _ { return true }
  named = Options { ..options, source: repair.source }
  repeated = heal(edit again, layout, mask, named) catch _ { return false }
  repeated == repair and again == first
}

// The same holds for `heal_each`, if it reported a single flaw.
pub fn naming_repeats_a_single_flaw(
  samples: [u16],
  layout: Layout,
  mask: [u8],
  subject: [u8]?,
  options: Options,
) -> Bool {
  claim result

  var first = copy samples, again = copy samples
  report = heal_each(edit first, layout, mask, subject, options) catch _ { return true }
  if report.size != 1 { return true }
  named = Options { ..options, source: report[0].source }
  repeated = heal_each(edit again, layout, mask, subject, named) catch _ { return false }

  // The samples are the same because the source is.
  prove repeated.size == 1 and repeated[0].source == report[0].source
  repeated == report and again == first
}
