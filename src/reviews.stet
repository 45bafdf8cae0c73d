// The steps by which a combination is decided for one student.
import ./combinations { Combination }
import ./precedents { Verdict }

pub table Status | is_open: Bool | is_accepted: Bool {
  asked          | true          | false
  needs_syllabus | true          | false
  approved       | false         | true
  refused        | false         | false
  appealed       | false         | false
  granted        | false         | true
  denied         | false         | false
}

// What people have done about one student's combinations.
pub type Reviews = Map<Combination, Status>

// Who takes an action. An applicant is the student, or a registrar on their behalf.
pub type Party = applicant | department | dean | registrar | service

pub table Action   | party: Party | needs_note: Bool {
  refer            | :applicant   | false
  send_syllabus    | :applicant   | true
  appeal           | :applicant   | true
  request_syllabus | :department  | false
  approve          | :department  | false
  refuse           | :department  | false
  reconsider       | :department  | false
  revoke           | :department  | true
  grant            | :dean        | false
  deny             | :dean        | false
  set_aside        | :service     | false  // when a transcript is corrected
}

// The verdict of a precedent that's made with an action, or none if the action decides nothing.
pub table verdict_of(action: Action) -> Verdict? {
  :approve or :reconsider or :grant => :equivalent
  :refuse or :revoke or :deny       => :not_equivalent
  _                                 => none
}

// Returns none if the action isn't open from there. `status` is none for a combination that isn't
// in the case. Reversing a ruling has its own actions, so that nobody overrules a colleague
// unawares.
pub table next_status(status: Status?, action: Action) -> Status? {
  none                                  | :refer            => :asked
  some(:asked)                          | :request_syllabus => :needs_syllabus
  some(:needs_syllabus)                 | :send_syllabus    => :asked
  some(:asked) or some(:needs_syllabus) | :approve          => :approved
  some(:asked) or some(:needs_syllabus) | :refuse           => :refused
  some(:refused)                        | :reconsider       => :approved
  some(:approved)                       | :revoke           => :refused
  some(:refused)                        | :appeal           => :appealed
  some(:appealed)                       | :grant            => :granted
  some(:appealed)                       | :deny             => :denied
  _                                     | _                 => none
}

// Nothing that a student does gets their own courses accepted.
claim every status: Status?, action: Action {
  if next_status(status, action) is some(next) and next.is_accepted {
    action.party is not :applicant
  }
}

// A precedent's verdict is that of the decision that it's made with, and other steps have none.
claim every status: Status?, action: Action {
  if next_status(status, action) is some(next) {
    (verdict_of(action) is some(:equivalent)) == next.is_accepted
      and (verdict_of(action) is some(:not_equivalent)) == (next is :refused | :denied)
  }
}

// Every refusal can be appealed, only a dean ends an appeal, and the dean's word is final.
claim next_status(:refused, :appeal) == :appealed

claim every action: Action {
  next_status(:appealed, action) is none or action.party is :dean
}

claim every action: Action {
  next_status(:granted, action) is none and next_status(:denied, action) is none
}

// A reason, a request or the text of a syllabus.
pub type Note = Text where it.char_count() <= 20_000, "can have at most 20,000 characters"
