// What many tests start from: Paris's offsets and changes, and a table of one zone.
import packedzones { Builder, Change, Offset }

pub const cet = Offset { seconds: 3600, abbreviation: "CET" }
pub const cest = Offset { seconds: 7200, is_dst: true, abbreviation: "CEST" }

// The changes of 2027, on March 28 and October 31.
pub const spring = Change { at: 1_806_195_600, offset: cest }
pub const fall = Change { at: 1_824_944_400, offset: cet }

pub const european = "CET-1CEST,M3.5.0,M10.5.0/3"

// Returns a table whose only zone is "Test/Zone".
pub fn packed(initial: Offset, changes: [Change], future: Str = "") -> List<u8> {
  var builder = Builder.new()
  builder.add_with_future("Test/Zone", initial, changes, future)
  builder.build()
}
