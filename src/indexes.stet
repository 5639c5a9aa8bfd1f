// Lists the positions in a list, to be filtered, sorted or passed as a group's members.

pub fn below(count: Size) -> List<Size> {
  claim result.size == count and every position, index in result { index == position }

  List.filled_by(count, index => index)
}

pub fn of<T: Any>(items: [T]) -> List<Size> { below(items.size) }

expect below(0).is_empty() and of([7, 7, 7]) == [0, 1, 2]
