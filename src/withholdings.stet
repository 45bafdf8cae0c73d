// The steps by which a registrar stops an old course from being elective credit for one student.
import ./reviews { Party }
import ./transcript { CourseId }

pub table Status | is_withheld: Bool {
  withheld       | true
  appealed       | true
  granted        | false
  denied         | true
}

// A course that has no status isn't here.
pub type Withholdings = Map<CourseId, Status>

pub table Action | party: Party | needs_note: Bool | was: Status? | becomes: Status? {
  withhold       | :registrar   | true             | none         | :withheld
  restore        | :registrar   | false            | :withheld    | none
  appeal         | :applicant   | true             | :withheld    | :appealed
  grant          | :dean        | false            | :appealed    | :granted
  deny           | :dean        | false            | :appealed    | :denied
  set_aside      | :service     | false            | none         | none  // when it's corrected
}
