// A brief travels in the fragment of a link, which a browser sends to no server.
import codec
import json
import ./rules/request { Request }

const prefix = "brief="

pub fn to_fragment(request: Request) -> Text { prefix + codec.base64_url(json.encode(request)) }

pub fn is_brief(fragment: Str) -> Bool { fragment.starts_with(prefix) }

// This is none if the link was cut short, or holds something that the page would never have made.
pub fn from_fragment(fragment: Str) -> Request? {
  bytes = try codec.from_base64_exact(try fragment.strip_prefix(prefix), codec.base64_url_safe)
  request = try json.try_decode<Request>(try bytes.utf8())
  if request.is_sound() { request } else { none }
}
