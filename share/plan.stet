// What a coordinator decides about a quilt.
import ./cloth { Title }
import ./layout { Grid, Line, longest_side }

// For each row from the top, the id of the member who arranges it, or none if nobody does yet.
pub type Arrangers = List<Text?> where 1 <= it.size <= longest_side, "A quilt has 1 to 12 rows."

pub data Plan { name: Title, columns: Line, arrangers: Arrangers }

pub fn Plan.grid(self) -> Grid { Grid { rows: @arrangers.size, columns: @columns } }

pub fn Plan.gives_row(self, row: Line, member_id: Str) -> Bool {
  row <= @arrangers.size and @arrangers[row - 1] == member_id
}
