// Some writes have nothing to say beyond their path, and mustn't ignore a body that says more.
import error
import server/http

const json_space = ascii_set(" \t\r\n")

// The kinds of write that have no use for a body. Beside each is one that it would be wrong to
// ignore.
pub type Write =
  | signature  // {"result": "failed"} doesn't mean that the work is good.
  | replan     // A resume with {"visit_id": 41} doesn't mean the job's old visit.
  | call_off   // {"jobs": [1]} doesn't mean the whole visit.
  | token      // {"expires": "1h"} doesn't mean a token that lasts for good.

// Fails with 400 unless the body is empty or {}.
pub fn check_says_nothing(body: http.Body, write: Write) {
  if body.bytes.is_empty() { return }
  after_brace = body.bytes.trim_chars(json_space).strip_prefix(`{`)
  if after_brace is some(rest) and rest.trim_chars(json_space) == `}`.bytes { return }
  fail error.bad_request(match write {
    :signature => "A signature's body has to be empty or \{}."
    :replan => "A defer's, a resume's or a cancel's body has to be empty or \{}."
    :call_off => "A call-off's body has to be empty or \{}."
    :token => "A token request's body has to be empty or \{}."
  })
}
