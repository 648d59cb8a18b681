// A closing's entry, as lines. Their content, joined, is the size of the shorthand, the shorthand,
// and a seal that checks the whole entry and the stock that it leads to.
import sha256
import time { Date }
import ./changes
import ./lines { Chain, Line, LineNumber, group_size, max_content_size }
import ./shorthand { Entry }
import ./stock { Stock }
import ./symbols { Symbol }

// The seal is longer where that fills the last group.
const min_seal_size = 4

// What the notebook says, up to the end of some entry.
pub data Closing { stock: Stock, date: Date, chain: Chain }

// Every storeroom starts the same, so a notebook that goes back to line 1 needs no backup at all.
pub fn Closing.of_blank_notebook() -> Closing {
  Closing { stock: Stock {}, date: Date.from_day_number(0), chain: [0; 32] }
}

fn next_chain(chain: Chain, sealed: [Symbol], stock: Stock) -> Chain {
  var digest = sha256.Sha256.new()
  digest.add(chain)
  digest.add(sealed.map(symbol => u8(symbol)))
  for item in stock.items { digest.add("\n{item.quantity} {item.name}") }
  digest.digest()
}

fn with_seal_size(sealed_size: Int) -> Int { (sealed_size + min_seal_size).round_up(group_size) }

fn seal(chain: Chain, sealed_size: Int) -> List<Symbol> {
  chain[..with_seal_size(sealed_size) - sealed_size].map(byte => Int(byte) % symbols.base)
}

// Returns the lines that lead from this closing to `stock`, numbered from `first`.
pub fn Closing.write_entry(self, first: LineNumber, stock: Stock, date: Date) -> List<Line> {
  require changes.can_follow(@stock, stock)
  claim every at, line in result { line.number == first + at }

  spelled = shorthand.encode(Entry {
    days_since_last: Int(date.day_number()) - @date.day_number(),
    changes: changes.between(@stock, stock),
  })

  sealed = shorthand.number(spelled.size) + spelled
  content = sealed + seal(next_chain(@chain, sealed, stock), sealed.size)

  var entry = List<Line>()
  for part in content.chunks(max_content_size) {
    entry.push(Line.with_check(@chain, first + entry.size, part))
  }

  entry
}

// Where the shorthand is in an entry's content.
type Span { start: Int, end: Int }

fn find_shorthand(content: [Symbol]) -> Span? {
  var reader = shorthand.Reader { rest: content }
  size = try Size.of(try reader.number())
  start = content.size - reader.rest.size
  Span { start, end: start + size }
}

// Returns how many lines there are in the entry that begins with this one.
pub fn line_count(first: Line) -> Int? {
  with_seal_size((try find_shorthand(first.content())).end).ceil_div(max_content_size)
}

// Returns none unless `entry` is exactly the lines of an entry that follows this closing.
pub fn Closing.read_entry(self, entry: [Line]) -> Closing? {
  claim if result is some(next) { changes.can_follow(@stock, next.stock) }
  claim if result is not none {
    every line in entry { line.passes(@chain) }
  }

  if not entry.all(line => line.passes(@chain)) { return none }
  content = entry.flat_map(line => copy line.content())
  span = try find_shorthand(content)
  if content.size != with_seal_size(span.end) { return none }

  decoded = try shorthand.decode(content[span.start..span.end], @stock.items.size)
  stock = try decoded.changes.applied_to(@stock)
  chain = next_chain(@chain, content[..span.end], stock)
  if content[span.end..] != seal(chain, span.end) { return none }

  Closing { stock, date: try @date.plus_days(decoded.days_since_last), chain }
}
