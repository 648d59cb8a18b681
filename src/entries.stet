// A closing's entry, as lines. Their content, joined, is the size of the shorthand, the shorthand,
// and a seal that checks the whole entry and the stock that it leads to.
import sha256
import time { Date }
import ./changes
import ./lines { Chain, Line, LineNumber, group_size, max_content_size }
import ./shorthand { Entry }
import ./stock { Stock }
import ./symbols { Symbol }

// The seal is longer where that fills the last group.
const min_seal_size = 4

// What the notebook says, up to the end of some entry.
pub data Closing { stock: Stock, date: Date, chain: Chain }

// Every storeroom starts the same, so a notebook that goes back to line 1 needs no backup at all.
pub fn Closing.of_blank_notebook() -> Closing {
  Closing { stock: Stock {}, date: Date.from_day_number(0), chain: [0; 32] }
}

fn next_chain(chain: Chain, sealed: [Symbol], stock: Stock) -> Chain {
  var digest = sha256.Sha256.new()
  digest.add(chain)
  digest.add(sealed.map(symbol => u8(symbol)))
  for item in stock.items { digest.add("\n{item.quantity} {item.name}") }
  digest.digest()
}

fn with_seal_size(sealed_size: Int) -> Int { (sealed_size + min_seal_size).round_up(group_size) }

fn seal(chain: Chain, sealed_size: Int) -> List<Symbol> {
  chain[..with_seal_size(sealed_size) - sealed_size].map(byte => Int(byte) % symbols.base)
}

// Returns the lines that lead from this closing to `stock`, numbered from `first`.
pub fn Closing.write_entry(self, first: LineNumber, stock: Stock, date: Date) -> List<Line> {
  require changes.can_follow(@stock, stock)
  claim every at, line in result { line.number == first + at }

  // The lines give back every name and quantity, and the first says how many of them there are.
  claim if @read_entry(result) returns read {
    read is some(next) and next.stock == stock and next.date == date
  }

  claim result.size > 0 and line_count(result[0]) == result.size

  written = Entry {
    days_since_last: Int(date.day_number()) - @date.day_number(),
    changes: changes.between(@stock, stock),
  }

  spelled = shorthand.encode(written)
  sealed = shorthand.number(spelled.size) + spelled
  content = sealed + seal(next_chain(@chain, sealed, stock), sealed.size)
  entry = in_lines(@chain, first, content)

  // What `read_entry` and `line_count` find, step by step.
  spec body = shorthand.spelled_entry(written)
  spec head = shorthand.spelled_number(body.size)
  spec end = head.size + body.size
  proof changes.nothing_is_lost(@stock, stock)
  prove written.is_well_formed(@stock.items.size)
  prove content.size == with_seal_size(end)
  prove head.is_prefix_of(content)
  prove find_shorthand(content) == Span { start: head.size, end }
  prove content[head.size..end] == body
  prove content[..end] == head + body
  prove @date.plus_days(written.days_since_last) == date
  proof shorthand.number_is_short(body.size)
  prove head.is_prefix_of(entry[0].content())
  entry
}

// The lines' content, without their check groups.
spec fn joined(entry: [Line]) -> [Symbol] {
  entry.flat_map(line => line.symbols[..max(line.symbols.size - lines.check_size, 0)])
}

fn in_lines(chain: Chain, first: LineNumber, content: [Symbol]) -> List<Line> {
  require content.size % group_size == 0
  claim every at, line in result { line.number == first + at and line.passes(chain) }
  claim result.size == content.size.ceil_div(max_content_size) and joined(result) == content
  claim if result.first() is some(line) { line.content() == content.first_items(max_content_size) }

  var entry = List<Line>()
  for at in 0..content.size.ceil_div(max_content_size) {
    invariant entry.size == at and joined(entry) == content.first_items(at * max_content_size)
    invariant every earlier, line in entry { line.number == first + earlier and line.passes(chain) }
    invariant if entry.first() is some(line) {
      line.content() == content.first_items(max_content_size)
    }

    part = content[at * max_content_size..].first_items(max_content_size)
    entry.push(Line.with_check(chain, first + at, part))
  }

  entry
}

// Where the shorthand is in an entry's content.
type Span { start: Int, end: Int }

fn find_shorthand(content: [Symbol]) -> Span? {
  var reader = shorthand.Reader { rest: content }
  size = try Size.of(try reader.number())
  start = content.size - reader.rest.size
  Span { start, end: start + size }
}

// Returns how many lines there are in the entry that begins with this one.
pub fn line_count(first: Line) -> Int? {
  require first.symbols.size >= lines.check_size
  claim never panics
  claim terminates

  with_seal_size((try find_shorthand(first.content())).end).ceil_div(max_content_size)
}

// Returns none unless `entry` is exactly the lines of an entry that follows this closing.
pub fn Closing.read_entry(self, entry: [Line]) -> Closing? {
  claim never panics
  claim terminates
  claim if result is some(next) { changes.can_follow(@stock, next.stock) }
  claim if result is not none {
    every line in entry { line.passes(@chain) }
  }

  if not entry.all(line => line.passes(@chain)) { return none }
  content = entry.flat_map(line => copy line.content())
  span = try find_shorthand(content)
  if content.size != with_seal_size(span.end) { return none }

  decoded = try shorthand.decode(content[span.start..span.end], @stock.items.size)
  stock = try decoded.changes.applied_to(@stock)
  chain = next_chain(@chain, content[..span.end], stock)
  if content[span.end..] != seal(chain, span.end) { return none }

  Closing { stock, date: try @date.plus_days(decoded.days_since_last), chain }
}

// The closing that these lines lead to, or none unless they're a run of whole, sound entries.
pub spec fn Closing.after(self, notebook: [Line]) -> Closing? {
  decreases notebook.size

  first = notebook.first() else return self
  if first.symbols.size < lines.check_size { return none }
  count = try line_count(first)
  if not 0 < count <= min(notebook.size, Size.max_items()) { return none }
  (try @read_entry(notebook[..count])).after(notebook[count..])
}

// Reading a notebook in two parts comes to the same as reading it at once.
pub proof fn reading_carries_on(start: Closing, earlier: [Line], later: [Line]) {
  claim if start.after(earlier) is some(middle) {
    start.after(earlier + later) == middle.after(later)
  }

  decreases earlier.size

  if earlier.size > 0
      and start.after(earlier) is not none
      and line_count(earlier[0]) is some(count)
      and start.read_entry(earlier[..count]) is some(next) {
    reading_carries_on(next, earlier[count..], later)
  }
}
