// What a schedule's form is for: adding one, or correcting or withdrawing one that stands.
import server/db { Tx }
import ./history { Schedule }
import ./ordinances { Ordinance }

// A schedule goes by the number of the entry that published it.
pub type Purpose = add | correct(number: Int) | withdraw(number: Int)

// A form's purpose, with its ordinance and the schedule that it would correct or withdraw.
pub data Subject { purpose: Purpose, ordinance: Ordinance, replaced: Schedule? }

// This comes before a form is read, since no form can mend a schedule that no longer stands.
pub fn Subject.find(edit tx: Tx, id: Int, purpose: Purpose) -> Subject {
  ordinance = ordinances.find(edit tx, id)
  replaced: Schedule? = match purpose {
    :add => none
    :correct(number) | :withdraw(number) =>
      ordinances.record_of(edit tx, ordinance).standing_schedule(number)
  }

  Subject { purpose, ordinance, replaced }
}

// Where its form is posted.
pub fn Subject.path(self) -> Href {
  match @purpose {
    :add => "/ordinances/{@ordinance.id}/schedules"
    :correct(number) => "/ordinances/{@ordinance.id}/schedules/{number}/correct"
    :withdraw(number) => "/ordinances/{@ordinance.id}/schedules/{number}/withdraw"
  }
}
