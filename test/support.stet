// How every script here says that something is wrong.

pub type Wrong { what: Text }

Wrong is Shown {
  fn text(self) -> Text { "wrong: {@what}" }
}

pub fn confirm(what: Str, holds: Bool) {
  if not holds { fail Wrong { what } }
}
