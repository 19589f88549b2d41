// How any part of the reader refuses a claim.

// Why a claim can't be read, in words for the reporter.
pub data Unclear { reason: Text }

pub fn unclear(reason: Str) -> never fails Unclear { fail Unclear { reason } }
