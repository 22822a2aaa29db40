// What the email for a flashcard and the one for a sheet have in common.

import smtp
import extra/mime
import ./tags { Tag }

const sender_name = "Flashcards"

// Enough blank lines to keep the answer off the first screen.
pub const gap_lines = 30

pub const grade_scale = "  5 = perfect\n"
  + "  4 = right, after a pause\n"
  + "  3 = right, with difficulty\n"
  + "  2 = wrong, but the answer felt easy\n"
  + "  1 = wrong, but the answer was familiar\n"
  + "  0 = no idea"

// Whether a message has the sender's name and the subject that `compose` gives one. A mail service
// keeps those, even if it replaces the Message-ID and the address.
pub fn has_own_heading(headers: mime.Headers) -> Bool {
  mime.parse_mailboxes_lossy(headers.get("from") else []).any(from => from.name == sender_name)
    and tags.find_tag(headers.get_text("subject") else "") is not none
}

// The learner's replies go back to `sender`.
pub data Addresses { sender: smtp.Address, learner: smtp.Address }

pub fn compose(tag: Tag, title: Str, text: Str, addresses: Addresses, now: Moment) -> Text {
  mail = smtp.Mail {
    sender: smtp.Mailbox { name: sender_name, address: addresses.sender },
    to: [smtp.Mailbox { name: "", address: addresses.learner }],
    subject: "{title} [{tag}]",
    text,
    // This asks for no out-of-office replies (RFC 3834).
    headers: [smtp.Header { name: "Auto-Submitted", value: "auto-generated" }],
  }

  var message = ""
  mail.write(now, "{tag}", edit message) catch e { panic("a deck's cards are safe to mail: {e}") }
  message
}
