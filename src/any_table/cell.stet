// The places in a table, whose rows are lists of one length.

pub data Cell { row: Size, column: Size }

pub spec fn has_shape<T: Exact>(rows: [List<T>], height: Int, width: Int) -> Bool {
  rows.size == height and every row in rows { row.size == width }
}
