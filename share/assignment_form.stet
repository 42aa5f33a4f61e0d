// What passes between the editor and the server.
import time { Date }
import ./plan { Details, Plan, ShownReply, Title }
import ./work { Work }

// What the editor starts from.
pub data Opened {
  details: Details,      // The teacher's latest version, which is their request if they have one.
  start: Date,           // The one in the details, unless a waiting request's has moved.
  reason: Text,          // The request's, if there is one.
  refusal: ShownReply?,  // A save erases this, so the editor shows it.
  plan: Plan,
}

// A request's reason is never blank. `assignments.open` proves that this is right.
pub fn Opened.is_request(self) -> Bool { not @reason.is_empty() }

// What the form holds, and keeps on the device until it's saved. The server only uses the title and
// the work. A device finds each field by its name, so renaming one would strand unfinished entries.
pub data Entries {
  title: Title,
  work: Work,
  reason_key: Text = "",  // Where the device keeps the reason that was typed beside them, if any.
  moved_start: Date? = none,  // Where the saved start had moved to, when the start was entered.
}

pub fn Entries.of(details: Details) -> Entries {
  Entries { title: details.title, work: details.work }
}

pub fn Entries.details(self) -> Details { Details { title: @title, work: @work } }
