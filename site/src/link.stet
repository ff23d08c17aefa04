// Links to nights. The night is after the #, which a browser never sends to a server.
import browser
import router
import ./diary { Diary }
import ./night_code

const prefix = "night="

pub fn to(diary: Diary) -> Text {
  "{window.origin}{window.location.pathname}#{prefix}{night_code.write(diary)}"
}

// The night in the page's own address.
pub live linked = read(router.fragment())

// Nothing else is ever put after the #, so whatever is there was meant to be a night.
pub live is_damaged = not router.fragment().is_empty() and @linked is none

fn read(fragment: Str) -> Diary? { night_code.read(try fragment.strip_prefix(prefix)) }

pub fn leave() {
  if not router.fragment().is_empty() { router.replace("/") }
}
