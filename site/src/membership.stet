// Whether someone on the coordinator's list is waiting to be let in, or can be given a row.
import ../../src/people { Person }

pub fn is_waiting(person: Person) -> Bool { person.role is :waiting and not person.is_disabled }

pub fn is_in_circle(person: Person) -> Bool {
  person.role is not :waiting and not person.is_disabled and not person.is_invited
}
