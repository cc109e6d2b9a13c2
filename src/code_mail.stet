// The mail that brings someone a code, with which they choose a password.
import settings
import smtp
import server/config
import server/mail { Relay, Transport }
import server/password_reset
import ./database { accounts }

// Nobody can join without mail, so main calls this to refuse to start if it can't be sent.
pub fn check_settings() {
  _ = relay()
  _ = sender()
}

// TLS is required, except from a relay on this machine that needs no login.
fn relay() -> Relay {
  if settings.has("SMTP_LOGIN") { return mail.relay("SMTP").with_login_from_env("SMTP_LOGIN") }
  mail.relay_plain("SMTP") catch _ { mail.relay("SMTP") }
}

fn sender() -> smtp.Address {
  smtp.Address.parse(Env.get("MAIL_FROM") else "")
    else fail config.invalid("MAIL_FROM", "it has to be the address that mail is sent from")
}

// Mails the queued codes until the server stops.
pub fn send_queued() {
  with Transport = relay() {
    password_reset.mail_codes(
      sender().as_str(),
      accounts,
      code => body("Someone asked to reset your sewer survey password.", code, "an hour"),
      subject: "Your sewer survey password",
      invitation_text: code => body("You're invited to the sewer survey.", code, "a week"),
      invitation_subject: "You're invited to the sewer survey",
    )
  }
}

fn body(opening: Str, code: Str, lifetime: Str) -> Text {
  """
    {opening}

    Code: {code}

    Use it within {lifetime} to choose a password. If you didn't expect this mail, ignore it.

    """
}
