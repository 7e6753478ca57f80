// Words the events and the outcome of a run for the operator.
import unicode
import ./events { Event }
import ./grams { Grams }
import ./line { Outcome }
import ./weigher { Books, Order, Tally, WeightRange }

type Percentage = Decimal(2)
type Rate = Decimal(1)
type Seconds = Decimal(3)

pub fn summary(order: Order, outcome: Outcome) -> Text {
  books = outcome.books
  var rows: List<List<Text>> = [
    tally_row("Good bags", books.good),
    tally_row("Rejected bags", books.rejected),
    tally_row("Stale loads discarded", books.stale),
  ]
  if order.max_over is not none { rows.push(tally_row("Loads dumped", books.dumped)) }
  rows.push(tally_row("Fresh loads left over", books.left_over))
  rows.push(tally_row("Loads fed", books.fed))

  var counts = "Stuck gates: {books.stuck_gates.with_commas()}"
  if order.send_back {
    counts.add("\nLoads sent back: {books.sent_back.with_commas()}")
  }

  lines = unicode.format_table(rows, [:left, :right, :right])
  """
    {heading(order, outcome)}

    {lines}
    {counts}
    {giveaway_line(order, books.good)}
    {loss_line(books)}
    Bag weights: {weight_range(books.good_weights)}
    Good bags a minute: {bags_a_minute(books.good.count, outcome.elapsed)}

    """
}

fn heading(order: Order, outcome: Outcome) -> Text {
  made = outcome.books.good.count.with_commas()
  ordered = "{order.bags.with_noun("bag", "bags")} of {in_grams(order.label)}"
  "Order {outcome.ending.name}: {made} of {ordered} in {in_seconds(outcome.elapsed)}"
}

fn tally_row(title: Str, tally: Tally) -> List<Text> {
  [title, tally.count.with_commas(), in_grams(tally.weight)]
}

// Returns what the good bags hold beyond their labels.
fn given_away(order: Order, good: Tally) -> Grams { good.weight - order.label * good.count }

fn giveaway_line(order: Order, good: Tally) -> Text {
  extra = given_away(order, good)
  if good.count == 0 { return "Given away: {in_grams(extra)}" }
  "Given away: {in_grams(extra)} ({percentage(extra, order.label * good.count)}% over the labels)"
}

fn loss_line(books: Books) -> Text {
  lost = books.rejected.weight + books.stale.weight + books.dumped.weight
  "Lost: {in_grams(lost)} ({percentage(lost, books.fed.weight)}% of all fed)"
}

fn percentage(part: Grams, whole: Grams) -> Percentage {
  if whole == 0 { return 0 }
  hundredths = part.units.mul_div(10_000, whole.units, :half_up) else panic("it's at most 100%")
  Percentage.units(hundredths)
}

fn weight_range(range: WeightRange?) -> Text {
  weights = range else return "none"
  "{in_grams(weights.lightest)} to {in_grams(weights.heaviest)}"
}

// This goes by the time as the heading rounds it, so that the two agree.
fn bags_a_minute(bags: Size, elapsed: Duration) -> Rate {
  time = Seconds.read(seconds(elapsed)) else panic("the heading's time is a number")
  if time == 0 { return 0 }
  Rate.from_ratio(bags * 60_000, time.units, :half_up) else panic("a bag takes time to make")
}

pub fn trace_line(time: Duration, event: Event) -> Text {
  what = match event {
    :filled(hopper, weight) => "hopper {number(hopper)} is filled with {in_grams(weight)}"
    :filled_from_belt(hopper, weight) =>
      "hopper {number(hopper)} is filled with {in_grams(weight)} from the belt"
    :settled(hopper) => "hopper {number(hopper)} has settled"
    :held_out(bagger, giveaway) =>
      "{bagger.name} bagger waits for better than {in_grams(giveaway)} over"
    :chose(bagger, hoppers) =>
      "{bagger.name} bagger takes {hoppers.sorted().map(hopper => number(hopper)).join(" + ")}"
    :released(hopper) => "hopper {number(hopper)} drops its load"
    :stuck(hopper) => "hopper {number(hopper)} has a stuck gate"
    :freed(hopper) => "hopper {number(hopper)} has its gate freed"
    :discarded(hopper, weight) => "hopper {number(hopper)} discards {in_grams(weight)} as stale"
    :discarded_from_belt(weight) => "the belt discards {in_grams(weight)} as stale"
    :dumped(hopper, weight) => "hopper {number(hopper)} dumps {in_grams(weight)}"
    :sent_back(hopper, weight) => "hopper {number(hopper)} sends back {in_grams(weight)}"
    :sealed(bagger, weight, verdict) => {
      fate = if verdict is :good { "good" } else { "rejected as {verdict.name}" }
      "{bagger.name} bagger seals {in_grams(weight)}: {fate}"
    }
  }

  "{in_seconds(time).pad_start(10)}  {what}"
}

// People count hoppers from 1.
fn number(hopper: Size) -> Text { "{hopper + 1}" }

fn in_grams(weight: Grams) -> Text { "{weight.text().with_commas()} g" }

fn in_seconds(time: Duration) -> Text { "{seconds(time)} s" }

fn seconds(time: Duration) -> Text { time.float_seconds().to_fixed(3) }
