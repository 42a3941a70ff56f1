// Stretches of the recording.
import ./packed { Packed }

// This is just under 2^53, above which a JSON reader could round the number.
pub const max_millis = 9_000_000_000_000_000

pub type Millis = Int where 0 <= it <= max_millis

pub data Span { start: Millis, end: Millis } where start <= end

pub spec fn in_order(spans: [Span]) -> Bool {
  every i in 1..spans.size { spans[i - 1].end <= spans[i].start }
}

// Divides a span into `count` equal ones, as nearly as whole milliseconds allow.
pub fn Span.divide(self, count: Size) -> List<Span> {
  claim result.size == count and in_order(result)
  claim every part in result { @start <= part.start and part.end <= @end }

  List.filled_by(count, i => @part(i, count))
}

// Returns just one of those.
pub fn Span.part(self, index: Size, count: Size) -> Span {
  require index < count

  Span { start: @point(index, count), end: @point(index + 1, count) }
}

fn Span.point(self, parts: Size, count: Size) -> Millis {
  require 0 < count, parts <= count

  @start + ((@end - @start).mul_div(parts, count, :floor) else never)
}

// The heard words' spans, in order.
pub type Spans { times: Packed }

pub fn Spans.new() -> Spans { Spans { times: Packed.new() } }

pub fn Spans.reserve(edit self, more: Size) { @times.reserve(2 * more) }

pub fn Spans.size(self) -> Size { @times.size() / 2 }

pub inline fn Spans.push(edit self, span: Span) {
  @times.push(span.start)
  @times.push(span.end)
}

pub fn Spans.append(edit self, more: Spans) { @times.append(more.times) }

// Returns the time from the end of the word before `first` to the start of the word at `end`. With
// no such word, it reaches to that end of the recording.
pub fn Spans.between(self, first: Size, end: Size) -> Span {
  Span {
    start: if first == 0 { 0 } else { @times.at(2 * first - 1) },
    end: if @size() == 0 { 0 } else { @times.at(min(2 * end, 2 * @size() - 1)) },
  }
}

pub spec fn Spans.has(self, index: Int, span: Span) -> Bool {
  0 <= index < @size()
    and @times.at(2 * index) == span.start
    and @times.at(2 * index + 1) == span.end
}

pub fn Spans.unpack(self, first: Size, end: Size) -> List<Span> {
  claim result.size == end - first
  claim every i, span in result { @has(first + i, span) }

  times = @times.unpack(2 * first, 2 * end)
  List.filled_by(end - first, i => Span { start: times[2 * i], end: times[2 * i + 1] })
}

test "the parts cover the whole" {
  parts = Span { start: 100, end: 110 }.divide(3)
  expect parts.map(part => (part.start, part.end)) == [(100, 103), (103, 106), (106, 110)]
  expect Span { start: 0, end: max_millis }.divide(5000)[4999].end == max_millis
}
