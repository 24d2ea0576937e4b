// Some requests can't be undone, and have nothing to say beyond their path.
import error
import server/http

// Fails with 400, and this message, unless the body is empty or {}.
pub fn check_says_nothing(body: http.Body, message: error.Sentence) {
  if body.bytes.is_empty() { return }
  if body.bytes.trim().strip_prefix(`{`) is some(rest) and rest.trim() == `}`.bytes { return }
  fail error.bad_request(message)
}
