// How much the wiki stores. These also bound the memory of each read.
import error

pub const patches = 1000
pub const items = 10_000
pub const statistics = 20_000
pub const statistics_per_item = 50
pub const reports_per_account = 100_000
pub const guides_per_account = 1000
pub const citations_per_guide = 50

// Refuses to add one more to `count` things, if `most` are allowed.
pub fn check_room(count: Int, most: Int) {
  claim fails == (count >= most)

  if count >= most {
    fail error.conflict("there's only room for {most}", code: "quota_reached")
  }
}
