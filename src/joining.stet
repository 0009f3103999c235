// Who may get an account: anyone, or only those who know the office's JOIN_CODE.
import error
import settings
import sha256
import server/account
import server/http { Request }

const min_code_chars = 16

pub type Door { code: settings.Secret? }

pub fn Door.from_settings() -> Door {
  code = settings.secret("JOIN_CODE")

  // `settings` takes an empty variable for one that isn't set, which would let everyone in.
  is_set = code is not none or Env.names().has("JOIN_CODE")
  if is_set and (code is not some(text) or text.expose().char_count() < min_code_chars) {
    fail settings.invalid("JOIN_CODE", "must have at least {min_code_chars} characters")
  }

  Door { code }
}

// It looks at nothing but the code, so a stranger can't learn which names are taken.
pub fn Door.check(self, request: Request) {
  claim if @code is none { succeeds }
  claim if succeeds and @code is some(code) {
    any account.text_if_sent(from, field) returned sent {
      identical(from, request) and field == "code" and sent == Text(code.expose())
    }
  }

  code = @code else return

  // However a body fails to give the code as text, it's refused in the same words.
  sent = account.text_if_sent(request, "code") catch _ { none }
  if sent is not some(text) or not sha256.constant_time_eq(text, code.expose()) {
    fail error.forbidden("The join code is missing or wrong.", code: "bad_join_code")
  }
}
