// A quick guess at what one more release would give away, for deciding a table's many lines.
//
// It keeps a random change to every record's amount, modulo the prime, that no release would
// notice. A record or a secret total is suspect once a release leaves it no room to change.
import ./elimination { Basis }
import ./groups { Groups }
import ./modular { Prime, Term }
import ./selection { Selection }

pub type Forecast {
  prime: Prime,
  by_record: List<u32>,
  by_secret: List<Int>,
  secrets_of: Map<Size, List<Size>>,
  standing: Suspect?,  // A record that seems to be revealed already.
}

pub type Suspect = record(Size) | secret(Size)

pub fn Forecast.new(groups: Groups, basis: Basis, secrets: [Selection]) -> Forecast {
  by_record = basis.draw_changes(groups)

  // A secret of one record is watched as that record.
  var secrets_of = Map<Size, List<Size>>()
  for at, secret in secrets {
    if secret.records.size == 1 { continue }
    for record in secret.records { secrets_of.get_or_insert(record, []).push(at) }
  }

  by_secret = secrets.map(secret => secret.records.sum(record => Int(by_record[record])))
  standing = by_record.find(0).map(record => Suspect.record(record))
  Forecast { prime: basis.prime(), by_record, by_secret, secrets_of, standing }
}

// Returns how much the sum of these records changes. That's 0 if it follows from the releases.
pub fn Forecast.drift(self, records: [Size]) -> Int {
  records.sum(record => Int(@by_record[record])) % @prime
}

// Returns something that would no longer change, if these records' changes were cut by so much.
pub fn Forecast.suspect(self, cuts: [Term]) -> Suspect? {
  var by_secret = Map<Size, Int>()
  for cut in cuts {
    if cut.value == @by_record[cut.at] { return :record(cut.at) }
    secrets = @secrets_of.get(cut.at) else continue
    for at in secrets { by_secret.get_or_insert(at, @by_secret[at]) -= cut.value }
  }

  for at, change in by_secret {
    if change % @prime == 0 { return :secret(at) }
  }

  @standing
}

pub fn Forecast.apply(edit self, cuts: [Term]) {
  for cut in cuts {
    @by_record[cut.at] = u32((Int(@by_record[cut.at]) - cut.value).floor_mod(@prime))
    secrets = @secrets_of.get(cut.at) else continue
    for at in secrets { @by_secret[at] = (@by_secret[at] - cut.value) % @prime }
  }
}
