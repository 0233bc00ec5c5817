// A refusal for lack of room ends with when, but only the page knows the reader's time zone.
import calls { CallError }
import time
import ./wording { short_time }

pub fn in_local_time(error: CallError) -> CallError {
  if error.code != "over" { return error }
  (words, some(last)) = error.message.cut_last(' ') else return error
  at = time.parse(last.strip_suffix(".") else last) else return error
  CallError { ..error, message: "{words} {short_time(at)}." }
}
