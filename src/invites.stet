// Who may sign up.
import settings
import sha256

// Without a phrase, it's open to anyone.
pub type Door { phrase: settings.Secret? }

pub fn Door.from_settings() -> Door { Door { phrase: settings.secret("INVITE") } }

pub fn Door.admits(self, invite: Text?) -> Bool {
  claim result
    == if @phrase is some(phrase) { invite is some(sent) and sent.bytes == phrase.expose().bytes }

  phrase = @phrase else return true
  invite is some(sent) and sha256.constant_time_eq(sent, phrase.expose())
}
