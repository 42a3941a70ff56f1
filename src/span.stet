// Stretches of the recording.
must only panic explicitly

import ./packed { Packed }

// This is just under 2^53, above which a JSON reader could round the number.
pub const max_millis = 9_000_000_000_000_000

pub type Millis = Int where 0 <= it <= max_millis

pub data Span { start: Millis, end: Millis } where start <= end

pub spec fn in_order(spans: [Span]) -> Bool {
  every i in 1..spans.size { spans[i - 1].end <= spans[i].start }
}

// Divides a span into `count` equal ones, as nearly as whole milliseconds allow.
pub fn Span.divide(self, count: Size) -> List<Span> {
  claim result.size == count and in_order(result)
  claim every part in result { @start <= part.start and part.end <= @end }

  List.filled_by(count, i => @part(i, count))
}

// Returns just one of those.
pub fn Span.part(self, index: Size, count: Size) -> Span {
  require index < count
  claim result.start == share(@start, @end, index, count)
  claim result.end == share(@start, @end, index + 1, count)

  Span { start: @point(index, count), end: @point(index + 1, count) }
}

fn Span.point(self, parts: Size, count: Size) -> Millis {
  require 0 < count, parts <= count
  claim result == share(@start, @end, parts, count)

  @start + ((@end - @start).mul_div(parts, count, :floor) else never)
}

// The time that's so many of `count` equal parts of the way from `start` to `end`.
pub spec fn share(start: Int, end: Int, parts: Int, count: Int) -> Int {
  if count > 0 { start + (end - start) * parts / count } else { start }
}

pub proof fn shares_rise(start: Int, end: Int, parts: Int, count: Int) {
  require start <= end, 0 <= parts < count
  claim start <= share(start, end, parts, count) <= share(start, end, parts + 1, count) <= end
}

// The heard words' spans.
pub type Spans { times: Packed }
  claim @times.numbers.size % 2 == 0 and every time in @times.numbers { time <= max_millis }
  // No span starts before an earlier one has ended.
  claim every j, later in @times.numbers {
    every i in 0..j { @times.numbers[i] <= later }
  }

// The first word's start is time number 0, its end is number 1, and so on. The recording runs from
// 0 to the last word's end.
pub spec fn Spans.time(self, number: Int) -> Int {
  @times.numbers.get(min(number, @times.numbers.size - 1)) else 0
}

pub spec fn Spans.end(self) -> Int { @time(2 * @size()) }

pub proof fn Spans.times_rise(self, number: Int, later: Int) {
  require number <= later
  claim 0 <= @time(number) <= @time(later) <= @end() <= max_millis
}

pub fn Spans.new() -> Spans {
  claim result.size() == 0

  Spans { times: Packed.new() }
}

pub fn Spans.reserve(edit self, more: Size) {
  claim @times.numbers == old @times.numbers

  @times.reserve(min(2 * more, Size.max_items()))
}

pub fn Spans.size(self) -> Size { @times.size() / 2 }

pub inline fn Spans.push(edit self, span: Span) {
  proved require @end() <= span.start
  claim @times.numbers == old @times.numbers + [span.start, span.end]

  @times.push(span.start)
  @times.push(span.end)
}

pub fn Spans.append(edit self, more: Spans) {
  proved require more.size() == 0 or @end() <= more.time(0)
  claim @times.numbers == old @times.numbers + more.times.numbers

  @times.append(more.times)
}

// Returns the time from the end of the word before `first` to the start of the word at `end`. With
// no such word, it reaches to that end of the recording.
pub fn Spans.between(self, first: Size, end: Size) -> Span {
  require first <= end <= @size()
  claim result.start == @time(2 * first - 1) and result.end == @time(2 * end)

  Span {
    start: if first == 0 { 0 } else { @times.at(2 * first - 1) },
    end: if @size() == 0 { 0 } else { @times.at(min(2 * end, 2 * @size() - 1)) },
  }
}

// Returns the end of the last word, or 0 if there's none.
pub fn Spans.last_end(self) -> Millis {
  claim result == @end()

  @between(@size(), @size()).end
}

pub spec fn Spans.has(self, index: Int, span: Span) -> Bool {
  0 <= index < @size() and @time(2 * index) == span.start and @time(2 * index + 1) == span.end
}

pub fn Spans.at(self, index: Size) -> Span {
  require index < @size()
  claim @has(index, result)

  Span { start: @times.at(2 * index), end: @times.at(2 * index + 1) }
}

pub fn Spans.unpack(self, first: Size, end: Size) -> List<Span> {
  require first <= end <= @size()
  claim result.size == end - first
  claim every i, span in result { @has(first + i, span) }

  times = @times.unpack(2 * first, 2 * end)
  List.filled_by(end - first, i => Span { start: times[2 * i], end: times[2 * i + 1] })
}

test "the parts cover the whole" {
  parts = Span { start: 100, end: 110 }.divide(3)
  expect parts.map(part => (part.start, part.end)) == [(100, 103), (103, 106), (106, 110)]
  expect Span { start: 0, end: max_millis }.divide(5000)[4999].end == max_millis
}
