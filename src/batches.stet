// Shares many small jobs among the cores, in batches that can each fill one buffer.
import parallel

// Enough that one slow batch doesn't keep the other cores waiting.
const most_batches = 64

pub fn size_for(count: Size) -> Size { count / most_batches + 1 }

// Cuts `0..count` into ranges, and returns what `work` makes of each, in order.
pub fn map<T>(count: Size, work: pure fn(Int, Int) -> T) -> List<T> {
  size = size_for(count)
  parallel.filled_by(count.ceil_div(size), at => work(at * size, min((at + 1) * size, count)))
}

test "the ranges cover every job once" {
  count = each(0, 1, 63, 64, 65, 200)
  expect map(count, (start, end) => List.filled_by(end - start, at => start + at)).flatten()
    == List.filled_by(count, at => at)
}
