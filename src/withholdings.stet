// The steps by which a registrar stops an old course from being elective credit for one student.
import ./reviews { Party }
import ./transcript { CourseId }

pub table Status | is_withheld: Bool {
  withheld       | true
}

// A course that has no status isn't here.
pub type Withholdings = Map<CourseId, Status>

pub table Action | party: Party | needs_note: Bool | was: Status? | becomes: Status? {
  withhold       | :registrar   | true             | none         | :withheld
  restore        | :registrar   | false            | :withheld    | none
  set_aside      | :service     | false            | none         | none  // when it's corrected
}
