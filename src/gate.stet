// Decides whether the sum of a selection may be released. It's never given an amount.
import ./elimination { Basis }
import ./evidence { reveals_a_record, reveals_total }
import ./forecast { Forecast, Suspect }
import ./groups { Groups }
import ./selection { Selection }

// `groups` is what has been released. `basis` is worked out from it, and may lag behind.
pub type Gate { pub readonly groups: Groups, pub readonly basis: Basis }

pub type Decision =
  | repeat(release: Size)       // This very sum is out already.
  | allowed(next: Gate)         // The gate to use once the release has been recorded.
  | refused(ProofOnly<Groups>)  // What would have been out.

pub type Trial =
  | kept
  | harmful(ProofOnly<Groups>)  // What would have been out.

pub fn Gate.new(record_count: Size) -> Gate {
  require record_count > 0

  Gate { groups: Groups.new(record_count), basis: Basis.new() }
}

// Takes note of a release that an earlier run made.
pub fn Gate.recall(edit self, selection: Selection) {
  require selection.record_count == @groups.group_of.size
  claim @groups.follows(old @groups, selection)

  @groups.add(selection)
}

// Carries on from an elimination that an earlier run made of some of the recalled releases.
pub fn Gate.resume(edit self, take basis: Basis) {
  require basis.release_count <= @groups.release_count

  @basis = basis
}

// Eliminates the recalled releases now, so that each decision doesn't have to.
pub fn Gate.catch_up(edit self) { @basis.catch_up(@groups) }

// Eliminates them again, after bad luck.
pub fn Gate.start_over(edit self) { @basis.start_over(@groups) }

pub fn Gate.decide(self, selection: Selection) -> Decision uses nothing {
  require selection.record_count == @groups.group_of.size

  // A sum is allowed only if it and the earlier ones together reveal no record.
  claim if result is :allowed(next) {
    next.groups.follows(@groups, selection) and not reveals_a_record(next.groups)
  }

  // It's refused only if they would reveal one.
  claim if result is :refused(groups) {
    groups.follows(@groups, selection) and reveals_a_record(groups)
  }

  // It's a repeat if and only if exactly these records have been summed before.
  claim (result is :repeat(_)) == @groups.has_sum_of(selection)
  claim if result is :repeat(release) { @groups.is_sum_of(release, selection) }

  if @groups.find_release(selection) is some(release) { return :repeat(release) }

  var next = copy self
  next.catch_up()
  next.recall(selection)
  next.basis.eliminate(next.groups, selection.records)
  loop {
    match next.basis.examine(next.groups) {
      :hidden(shift) if shift.hides_every_record(next.groups) => return :allowed(next)
      :revealed(attack) if attack.works(next.groups) => return :refused(proof_only(next.groups))
      else => next.basis.start_over(next.groups)
    }
  }
}

// Returns whether each of these selections' totals can be worked out from the releases. One shift
// nearly always settles all of those that can't.
pub fn Gate.reveals_totals(edit self, selections: [Selection]) -> List<Bool> uses nothing {
  require @basis.release_count == @groups.release_count
  claim @groups == old @groups and result.size == selections.size
  claim every at, is_revealed in result { is_revealed == reveals_total(@groups, selections[at]) }

  var are_revealed = List<Bool>()
  while are_revealed.size < selections.size {
    shift = @basis.draw_shift(@groups)
    is_sound = shift.keeps_every_sum(@groups)
    while selections.get(are_revealed.size) is some(selection) {
      if is_sound and shift.hides_total(@groups, selection) {
        are_revealed.push(false)
      } else if @groups.find_release(selection) is some(release) {
        proof evidence.release_is_revealed(@groups, release, selection)
        are_revealed.push(true)
      } else if @basis.derive(@groups, selection.records).works(@groups, selection) {
        are_revealed.push(true)
      } else {
        @basis.start_over(@groups)
        break
      }
    }
  }

  are_revealed
}

// Takes note of a release, unless the forecast leads to evidence that it would reveal a record or a
// secret, which is a total that has to stay hidden. A forecast may miss one, so nothing can be
// released until `hides_all` has passed.
pub fn Gate.try_release(
  edit self,
  edit forecast: Forecast,
  selection: Selection,
  secrets: [Selection],
) -> Trial uses nothing {
  require selection.record_count == @groups.group_of.size,
    @basis.release_count == @groups.release_count
  claim if result is :kept { @groups.follows(old @groups, selection) }
  claim if result is :harmful(groups) {
    @groups == old @groups
      and groups.follows(@groups, selection)
      and (reveals_a_record(groups) or any secret in secrets { reveals_total(groups, secret) })
  }

  harm = forecast.add_unless_harmful(edit @basis, @groups, selection.records, (suspect, basis) => {
    var next = copy @groups
    next.add(selection)
    if is_confirmed(suspect, next, basis, secrets) { some(next) } else { none }
  })

  if harm is some(next) { return :harmful(proof_only(next)) }

  @groups.add(selection)
  :kept
}

// Returns whether exact evidence shows that these releases reveal the suspect.
fn is_confirmed(suspect: Suspect, groups: Groups, basis: Basis, secrets: [Selection]) -> Bool {
  claim if result {
    reveals_a_record(groups) or any secret in secrets { reveals_total(groups, secret) }
  }

  match suspect {
    :record(record) => basis.attack(groups, record).works(groups)
    :secret(at) => basis.derive(groups, secrets[at].records).works(groups, secrets[at])
  }
}

// Returns whether one shift shows that the releases reveal no record, and none of these totals.
pub fn Gate.hides_all(self, secrets: [Selection]) -> Bool uses nothing {
  claim if result {
    not reveals_a_record(@groups) and every secret in secrets { not reveals_total(@groups, secret) }
  }

  shift = @basis.draw_shift(@groups)
  shift.hides_every_record(@groups) and secrets.all(secret => shift.hides_total(@groups, secret))
}

// A refusal depends only on which records are selected, now and in the earlier releases. So a false
// elimination, as from a forged checkpoint, can stop a decision but can't change it.
pub proof fn only_the_records_matter(a: Gate, b: Gate, selection: Selection) {
  require a.groups.has_same_sums(b.groups), selection.record_count == a.groups.group_of.size
  claim if a.decide(selection) returns first and b.decide(selection) returns second {
    (first is :refused(_)) == (second is :refused(_))
  }

  prove every next_a: Groups {
    every next_b: Groups {
      if next_a.follows(a.groups, selection) and next_b.follows(b.groups, selection) {
        reveals_a_record(next_a) == reveals_a_record(next_b)
      }
    }
  } by {
    evidence.same_sums_reveal_alike(next_a, next_b)
    evidence.same_sums_reveal_alike(next_b, next_a)
  }
}
