// Who made a report. Names can repeat, so coordinators also see an email address.
import ../../src/reports { Report }

pub fn email_for(report: Report, emails: Map<Text, Text>) -> Text? {
  emails.get(try report.author_id)
}

// A name can be any text. So the address is in another typeface, which a name can't imitate, and
// the bdi keeps a name from turning it round.
pub view Author(name: Str, email: Text?) {
  <span>
    <bdi>{name}</bdi>
    if email is some(address) { " " <code>{address}</code> }
  </span>
}
