// The mail that tells someone that there's something for them. It has only a link, so that a pen
// name, a comment, a reason, a ruling or the result is never read by anyone who hasn't signed in.
import json { Json }
import smtp
import server/jobs
import server/mail
import server/saved_state { Tx }
import ./mail_settings { Mailer }
import ./state { database }

pub table Kind   | subject: Str              | screen: Str | sentence: Str {
  asked_to_judge | "Will you judge?"         | "desk"      | "You've been asked to be one of the three judges."
  poems_ready    | "The poems are ready"     | "desk"      | "Entries have closed, and the poems are on your desk."
  announced      | "The result is announced" | "entry"     | "The judges have written to you about your poem."
  list_changed   | "Your list has changed"   | "desk"      | "There's one poem fewer to judge. If you've signed, that stands, and you can take it back to reconsider your line."
  objection_made | "An objection is waiting" | "office"    | "A judge has objected to a poem, and a secretary has to rule on that."
  news_of_poem   | "About your poem"         | "entry"     | "The secretary has written to you about your poem."
  list_grew      | "Your list has changed"   | "desk"      | "Please look at it again. If you've signed, that stands, and you can take it back to reconsider."
  poem_back      | "About your poem"         | "entry"     | "There's news of your poem."
}

Kind is Json { is_saved = true }

data Notice { kind: Kind, competition_id: Text, member_id: Text }
Notice is Json { is_saved = true }

data Notices {}

Notices is jobs.Queue {
  name = "notices"
  Value = Notice
}

// The mail is saved with the change that causes it, and sent afterward.
pub fn queue(edit tx: Tx, kind: Kind, competition_id: Str, member_id: Str) {
  Notices {}.add(edit tx, competition_id, Notice { kind, competition_id, member_id })
}

// Runs until the server stops. account_mail.stet logs what's wrong with the settings.
pub fn send_queued() {
  mailer = mail_settings.mailer() catch _ { return }
  site_url = mail_settings.site_url() catch _ { return }
  Notices {}.run_calls(database, :one_peer, job => send(mailer, site_url, job.value))
}

fn send(mailer: Mailer, site_url: Href, notice: Notice) {
  Notice { kind, competition_id, member_id } = notice
  competition = database.state().competitions.get(competition_id) else return
  member = database.members().get(member_id) else return
  address = smtp.Address.parse_international(member.name) else return
  if member.disabled { return }

  link: Href = "{site_url}/competitions/{competition_id}/{kind.screen}"
  message = smtp.Mail {
    sender: smtp.Mailbox { name: "", address: mailer.sender },
    to: [smtp.Mailbox { name: "", address }],
    subject: kind.subject,
    text: "{competition.terms.title}\n\n{kind.sentence}\n\n{link}\n",
  }

  jobs.require_sent(mail.try_send_smtp(mailer.relay, "", message))
}
