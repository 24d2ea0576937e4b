// Some writes have nothing to say beyond their path, and mustn't ignore a body that says more.
import error
import server/http

const json_space = ascii_set(" \t\r\n")

// Fails with 400, and this message, unless the body is empty or {}.
pub fn check_says_nothing(body: http.Body, message: error.Sentence) {
  if body.bytes.is_empty() { return }
  after_brace = body.bytes.trim_chars(json_space).strip_prefix(`{`)
  if after_brace is some(rest) and rest.trim_chars(json_space) == `}`.bytes { return }
  fail error.bad_request(message)
}
