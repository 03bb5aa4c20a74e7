// A quick guess at what one more release would give away, for deciding a table's many lines.
//
// It keeps a nudge for every record: a random change to its amount, modulo the prime, that no
// release would notice. Each new release needs a few of them corrected. A record or a secret total
// is suspect once its nudge is 0, since it then seems to have no room to change.
import ./elimination { Basis, Correction }
import ./groups { Groups }
import ./modular { Prime }
import ./selection { Selection }

pub type Forecast {
  prime: Prime,
  nudges: List<u32>,
  secret_nudges: List<Int>,           // For each secret, the sum of its records' nudges.
  secrets_of: Map<Size, List<Size>>,  // The secrets that each record is part of.

  // A record whose nudge was 0 from the start, so that no correction would point to it. If it's
  // really revealed, no plan with a release can pass its check, and `Plan.new` would retry forever.
  // So every sum is suspected of revealing it.
  standing: Suspect?,
}

pub type Suspect = record(Size) | secret(Size)

pub fn Forecast.new(groups: Groups, basis: Basis, secrets: [Selection]) -> Forecast {
  nudges = basis.draw_nudges(groups)

  // A secret of one record is watched as that record.
  var secrets_of = Map<Size, List<Size>>()
  for at, secret in secrets {
    if secret.records.size == 1 { continue }
    for record in secret.records { secrets_of.get_or_insert(record, []).push(at) }
  }

  secret_nudges = secrets.map(secret => secret.records.sum(record => Int(nudges[record])))
  standing = nudges.find(0).map(record => Suspect.record(record))
  Forecast { prime: basis.prime(), nudges, secret_nudges, secrets_of, standing }
}

// Adds the sum of these records to the forecast and the basis. But if it has a suspect, it first
// asks `find_harm`, with the basis as it would be. It returns any harm that's found, and then
// leaves both as they were.
pub fn Forecast.add_unless_harmful<Harm: Owned>(
  edit self,
  edit basis: Basis,
  groups: Groups,
  records: [Size],
  find_harm: fn(Suspect, Basis) -> Harm?,
) -> Harm? {
  drift = records.sum(record => Int(@nudges[record])) % @prime
  corrections = basis.eliminate_nudged(groups, records, drift)
  if @suspect_after(corrections) is some(suspect) and find_harm(suspect, basis) is some(harm) {
    basis.take_back()
    return harm
  }

  @correct(corrections)
  none
}

// Returns something whose nudge would be 0 after these corrections.
fn Forecast.suspect_after(self, corrections: [Correction]) -> Suspect? {
  var corrected = Map<Size, Int>()
  for correction in corrections {
    Correction { record, amount } = correction
    if amount == @nudges[record] { return :record(record) }
    secrets = @secrets_of.get(record) else continue
    for at in secrets { corrected.get_or_insert(at, @secret_nudges[at]) -= amount }
  }

  for at, nudge in corrected {
    if nudge % @prime == 0 { return :secret(at) }
  }

  @standing
}

fn Forecast.correct(edit self, corrections: [Correction]) {
  for correction in corrections {
    Correction { record, amount } = correction
    @nudges[record] = u32((Int(@nudges[record]) - amount).floor_mod(@prime))
    secrets = @secrets_of.get(record) else continue
    for at in secrets { @secret_nudges[at] = (@secret_nudges[at] - amount) % @prime }
  }
}
