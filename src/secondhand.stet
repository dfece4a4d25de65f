// Spots a reply, a forward or a bounce.
import extra/mime
import ./headers { subject_of }

// What mail programs put before the colon of a reply, a forward, a bounce or a receipt.
const secondhand_prefixes: List<Text> = [
  "re", "aw", "sv", "antw", "fw", "fwd", "wg", "tr", "rv", "undeliverable", "automatic reply",
  "out of office", "read", "not read",
]

const reply_counts = ascii_set("[]()0123456789 ")

// Such a mail repeats a notice's words under another date, and often another sender.
pub fn is_secondhand(headers: mime.Headers) -> Bool {
  subject = subject_of(headers).lower_ascii()
  (prefix, rest) = without_tags(subject).cut(':')
  has_count = prefix.ends_with("]") or prefix.ends_with(")")  // As in "Re[2]"
  word = if has_count { prefix.trim_chars(reply_counts) } else { prefix.trim_prefix("[").trim() }
  (rest is not none and secondhand_prefixes.has(word))
    or subject.trim().ends_with("(fwd)")
    or headers.content_type() == "multipart/report"
}

const after_tags = ascii_set(": \t")

// Skips what gateways and lists put before a subject, such as "[ext]" or "***spam***".
fn without_tags(subject: Str) -> Str {
  var rest = subject.trim()
  loop {
    untagged = if rest.starts_with("[") and not rest.starts_with("[fwd:") {
      rest.cut(']').1
    } else if rest.strip_prefix("***") is some(tagged) {
      tagged.cut_text("***").1
    } else {
      rest.strip_prefix("external:")
    }

    rest = (untagged else return rest).trim_chars(after_tags)
  }
}
