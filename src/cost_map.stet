// Draws the costs as characters, with departure days across and arrival days up.
import ./cells { Cell }
import ./dates { Range, date_text }
import ./survey { Span, Survey }
import ./windows { Window }

// With its labels, the map fits a terminal of 80 columns.
const max_columns = 66
const max_rows = 30

// The columns from one date on the departure axis to the next.
const label_spacing = 14

// The width of a date and the space after it, to the left of the vertical axis.
const margin = 11

pub fn days_per_row(arrivals: Range) -> Span { arrivals.size().ceil_div(max_rows) }

// Costs up to `limit` are drawn as `symbol`, unless an earlier shade takes them.
data Shade { symbol: Str, limit: F64 }

// The shades for these costs, cheapest first. They're tied to the cheapest cost as well as to the
// budget, so that the map has a shape even if the budget is far too low or far too high.
fn shades(costs: [F64], budget: F64) -> List<Shade> {
  cheapest = costs.min() else return []
  dearest = costs.max() else return []

  // The shades over budget are multiples of this, so it's never less than the key's last place.
  base = max(max(cheapest, budget), 0.01)
  ladder = [
    Shade { symbol: "@", limit: min(min(cheapest * 1.25, (cheapest + budget) / 2.0), budget) },
    Shade { symbol: "#", limit: min(cheapest * 2.0, budget) },
    Shade { symbol: "%", limit: min(cheapest * 4.0, budget) },
    Shade { symbol: "=", limit: budget },
    Shade { symbol: "+", limit: base * 1.25 },
    Shade { symbol: ":", limit: base * 1.75 },
    Shade { symbol: "-", limit: base * 2.5 },
  ]

  // A shade that no cost could have would only clutter the legend.
  var used = List<Shade>()
  for shade in ladder {
    limit = min(shade.limit, dearest)
    if limit < cheapest or (used.last() is some(previous) and limit <= previous.limit) { continue }
    used.push(Shade { ..shade, limit })
  }

  used
}

fn symbol(cell: Cell, scale: [Shade]) -> Str {
  match cell {
    :cost(cost) => scale.first_where(shade => cost <= shade.limit)?.symbol else "."
    :over_limit => "x"
    :too_near_sun => "!"
    :unsolved => "?"
    :empty => " "
  }
}

pub fn draw(surveyed: Survey, found: [Window], budget: F64) -> Text {
  departures = surveyed.request.departures
  arrivals = surveyed.request.arrivals
  column_days = departures.size().ceil_div(max_columns)
  grid = merged_columns(surveyed, column_days)
  scale = shades(grid.flat_map(cells => cells.filter_map(cell => cell.trip_cost())), budget)

  var columns = grid.map(cells => cells.map(cell => symbol(cell, scale)))
  for window in found {
    column = (window.listed.departure - departures.first) / column_days
    row = (window.listed.arrival - arrivals.first) / surveyed.band_days
    columns[column][row] = "O"
  }

  var text = "Arrival\n"
  for row in reverse 0..columns[0].size {
    date = date_text(arrivals.first + row * surveyed.band_days)
    text.add("{date} |{columns.map(symbols => symbols[row]).join("").trim_end()}\n")
  }

  text.add(departure_axis(departures, column_days, columns.size))
  text.add("\nEach character shows the cheapest trip in {column_days.with_noun("day", "days")}")
  text.add(" of departure by {surveyed.band_days} of arrival.\n")
  text.add(legend(scale, budget))
  if surveyed.request.mission.has_limit() { text.add("x over a limit\n") }
  text
}

fn merged_columns(surveyed: Survey, column_days: Int) -> List<List<Cell>> {
  surveyed.days.chunks(column_days).map(days => {
    var cells = List.filled(days[0].cells.size, Cell.empty)
    for day in days {
      for row, cell in day.cells { cells[row] = cells[row].merge(cell) }
    }

    cells
  })
}

// Each date begins under its tick, and is the first day of that column.
fn departure_axis(departures: Range, column_days: Int, columns: Int) -> Text {
  var line = "", labels = ""
  for column in 0..columns by label_spacing {
    line.add("+".pad_end(min(label_spacing, columns - column), '-'))
    labels.add(date_text(departures.first + column * column_days).pad_end(label_spacing))
  }

  "{" ".repeat(margin)}+{line}\n{"Departure".pad_end(margin)} {labels.trim_end()}\n"
}

fn legend(scale: [Shade], budget: F64) -> Text {
  within = scale.filter(shade => shade.limit <= budget).map(shade => shade.key())
  over = scale.filter(shade => shade.limit > budget).map(shade => shade.key())

  var text = ""
  if not within.is_empty() {
    text.add("Within budget, up to km/s:  {within.join("   ")}\n")
  }

  if not over.is_empty() {
    text.add("Over budget, up to km/s:    {over.join("   ")}   . more\n")
  }

  text + "O a window's cheapest trip   ! too near the sun   ? didn't converge\n"
}

fn Shade.key(self) -> Text { "{@symbol} {@limit.to_fixed(2)}" }
