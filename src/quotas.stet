// How much the wiki stores, apart from what's retired. These also bound the memory of each read.
import error

pub const patches = 1000
pub const items = 10_000
pub const statistics = 20_000
pub const statistics_per_item = 50
pub const reports_per_account = 100_000
pub const guides_per_account = 1000
pub const citations_per_guide = 50
pub const changes_per_request = 1000

// Refuses to add to `count` things, if that would make more than `most`.
pub fn check_room(count: Int, most: Int, adding: Size = 1) {
  claim fails == (count + adding > most)

  if count > most - adding {
    fail error.conflict("there's only room for {most}", code: "quota_reached")
  }
}
