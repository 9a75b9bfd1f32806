// Stops a clerk who has an older copy from undoing another's correction. A version is a hash of
// what was shown, so it isn't stored, and no write has to remember to change it.
import codec
import error
import json { Json }
import sha256
import server/http { Request }
import ./archive { Meeting }
import ./council { Member }
import ./entries { Entry }

pub fn of_member(member: Member) -> Text { digest((member.name, member.terms)) }

pub fn of_meeting(meeting: Meeting) -> Text {
  digest((meeting.title, meeting.date, meeting.rulebook))
}

pub fn of_entry(entry: Entry) -> Text { digest(entry) }

fn digest<T: Json>(shown: T) -> Text { codec.hex(sha256.sha256(json.encode(shown))[..16]) }

// Call this in the change that it guards. `current` is none if there's nothing there.
pub fn check(request: Request, current: Text?) {
  if request.header("if-match") is none { return }
  if request.check_preconditions(current.map(tag => http.Version { tag })) is not :full {
    fail error.new(412, "That isn't the current version. Read it again.", code: "stale_version")
  }
}
