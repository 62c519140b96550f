// The settings for the mail that the firm sends.

import settings
import smtp
import server/mail

pub fn sender_from_settings() -> smtp.Address {
  settings.parsed("MAIL_FROM", text => smtp.Address.parse(text), "an email address")
    else fail settings.invalid("MAIL_FROM", "it isn't set")
}

pub fn relay_from_settings() -> mail.Relay {
  relay = mail.relay("SMTP")
  if settings.has("SMTP_LOGIN") { relay.with_login_from_env("SMTP_LOGIN") } else { relay }
}
