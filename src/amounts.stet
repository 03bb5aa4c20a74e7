// The confidential amounts.
import bytes { Bytes }
import ./selection { Selection }

pub type Amount = Decimal(2)

pub type Amounts { by_record: List<Amount> }
pub Amounts is Bytes

// It's wide enough for any selection, since an overflow would say something about the amounts.
pub data Total { cents: i128 }

pub Total is Shown {
  fn text(self) -> Text {
    (sign, size) = if @cents < 0 { ("-", -@cents) } else { ("", @cents) }
    "{sign}{size / 100}.{Int(size % 100).zero_pad(2)}"
  }
}

pub fn Amounts.of(take by_record: List<Amount>) -> Amounts { Amounts { by_record } }

pub fn Amounts.total(self, selection: Selection) -> Total {
  require selection.record_count == @by_record.size

  // A total is the exact sum of the selected amounts, however large they are.
  claim result.cents == selection.records.sum(record => @by_record[record].units)
  claim never panics

  var cents: i128 = 0
  for at, record in selection.records {
    // Each amount has 64 bits, so no list of them can fill 128.
    invariant -at * (1 << 63) <= cents <= at * (1 << 63)

    cents += @by_record[record].units
  }

  Total { cents }
}
