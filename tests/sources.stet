// The source that most tests need. It isn't in a .tests file, so that the scripts in test/ can use
// it.

import barriers { Source, Supply }

// The first `count` numbers from 0, which are all ready at once.
pub data Numbers { count: Int }

pub Numbers is Source {
  fn read(self, position: Size, limit: Size) -> Supply<Int> {
    if position == @count { return :ended }
    :events(List.filled_by(min(limit, @count - position), at => position + at))
  }
}
