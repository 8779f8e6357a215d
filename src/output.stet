// Prints events and the stock, and tells the user what went wrong.
import system
import ./ledger { Event }
import ./report
import ./stock { Stock }

// The run can't go on.
pub data Stopped { message: Text }

pub fn warn(message: Str) {
  claim Log.line called

  Log.line("linen: {system.unquoted_line(message)}")
}

pub fn print_all(events: [Event]) {
  // Each event is printed once, in order.
  claim print_event.calls.size == events.size
  claim before print_event(event) { identical(event, events[print_event.calls.size]) }

  for event in events { print_event(event) }
}

fn print_event(event: Event) {
  claim Console.print.calls.map(call => call.args.t) == report.lines_of(event)

  for line in report.lines_of(event) { Console.print(line) }
}

pub fn print_stock(stock: Stock) {
  claim Console.print.calls.map(call => call.args.t) == report.stock_lines(stock)

  for line in report.stock_lines(stock) { Console.print(line) }
}
