import io
import system { FakeDisk }
import ./choice { Capacity }
import ./helpers { Room }

with Fs, Disk, FileInfo, FileControl = FakeDisk.new()

fn sorted_on_disk(numbers: [Int], capacity: Capacity) -> List<Int> {
  folder = io.Folder.open_or_create("scratch")
  var sorter = new<Int>(folder, capacity), sorted = List<Int>()
  for each in numbers {
    sorter.add(each)
    expect sorter.held.size <= capacity
  }

  sorter.drain(each => sorted.push(each))
  expect io.list_names("scratch").is_empty()
  sorted
}

test "a sort on disk agrees with a sort in memory" (numbers: List<Int>, capacity: Room) {
  expect sorted_on_disk(numbers, capacity) == numbers.sorted()
}

test "runs are merged through several levels" {
  numbers = List.filled_by(each(16, 17, 257, 300), i => i * 37 % 101)
  expect sorted_on_disk(numbers, 1) == numbers.sorted()
}
