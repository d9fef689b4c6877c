// A survey is all that a catch rule may know of the stock.
import ./lanes { Row, row }

// It keeps the estimate of the spawning stock, and neither the truth nor the error.
pub type Survey { pub readonly tons: Row }

pub inline fn Survey.new(true_tons: Row, error: Row) -> Survey {
  Survey { tons: row(k => true_tons[k] * error[k]) }
}
