// How ssh reads a ProxyJump line. It takes the value as it's written, quotes and all, as far as the
// first `#`, and splits that into hops at the commas.
//
//                                      The member's files   A recommendation
//   none with quotes or a comment      refused              refused
//   a comma in the comment             refused              refused
//   any other quotes                   accepted             refused
//   a `#` with no space before it      accepted             refused
//   an empty port, or a service's      accepted             refused
//   a URL with more than plain names   accepted             refused
//   a hop that can't be read           names no host        refused
//
// `misreading` finds the first two. `has_quotes` and `is_plain` find the rest.
import ./addresses
import ./config { Value }
import ./syntax { Word }

// [user@]host[:port], which may be written as an ssh:// URL.
data Hop { is_url: Bool, user: [u8]?, host: [u8], port: [u8]? }

const quotes = ascii_set(`"'`)
const brackets = ascii_set("[]")

// Returns the hops and any comment, which on this line needs no space before its `#`.
fn cut_comment(text: [u8]) -> ([u8], [u8]?) { text.cut('#') }

// Whether there's a quote before any comment.
pub fn has_quotes(text: [u8]) -> Bool { cut_comment(text).0.find_in(quotes) is not none }

fn parse_hop(text: [u8]) -> Hop? {
  in_url = text.strip_prefix("ssh://").map(url => url.strip_suffix("/") else url)
  (first, after_user) = (in_url else text).cut_last('@')
  (host, port) = addresses.split_port(after_user else first)
  if first.is_empty() or not addresses.is_host(host) { return none }
  if port is some(given) and not is_readable_port(given) { return none }
  Hop {
    is_url: in_url is not none,
    user: if after_user is none { none } else { first },
    host,
    port,
  }
}

// ssh also takes the name of any service that its machine lists. These are the ones it's run on.
fn is_readable_port(word: [u8]) -> Bool {
  addresses.is_port(word) or word.is_empty() or word == "ssh" or word == "http" or word == "https"
}

// If ssh would get another value than the one that this program reads, says what to do about it.
pub fn misreading(written: [u8]) -> Text? {
  (hops, comment) = cut_comment(written)
  is_quoted = has_quotes(hops)
  says_none = if is_quoted { is_none(without_quotes(hops)) } else { is_none(hops) }
  if says_none and cure(is_quoted, comment is not none) is some(advice) {
    return "ssh would jump through a host named none, so {advice}"
  }

  if comment is some(remark) and remark.has(',') {
    return "ssh misreads a comma after ProxyJump's #, so move the comment to a line of its own"
  }

  none
}

fn without_quotes(hops: [u8]) -> List<u8> { hops.filter(byte => not quotes.has(byte)) }

fn is_none(hops: [u8]) -> Bool { hops.trim().equals_no_case_ascii("none") }

table cure(is_quoted: Bool, has_comment: Bool) -> Str? {
  true  | true  => "drop the quotes, and move the comment to a line of its own"
  true  | false => "drop the quotes"
  false | true  => "move the comment to a line of its own"
  false | false => none
}

// Returns the hosts that a ProxyJump line names. Any other line has none.
pub fn hosts_of(value: Value) -> List<Word> {
  var names = List<Word>()
  if value.keyword == "ProxyJump" and value.words is [word, ..] {
    for hop in cut_comment(word).0.split(',') {
      if host_of(hop) is some(name) { names.push(name) }
    }
  }

  names
}

// Returns the host that ssh looks up for a hop, unless that's unknown or there's none.
fn host_of(text: [u8]) -> [u8]? {
  if text.equals_no_case_ascii("none") { return none }
  hop = try parse_hop(text)
  if hop.host.has('%') { return none }
  name = hop.host.trim_chars(brackets)

  // In a URL, ssh drops the dot that ends a full name.
  if hop.is_url and name is [_, .., '.'] { name[..name.size - 1] } else { name }
}

// Whether the word is just hops, each in a form that a recommendation may have.
pub fn is_plain(word: [u8]) -> Bool {
  cut_comment(word) is (hops, none) and hops.split(',').all(is_plain_hop)
}

fn is_plain_hop(text: [u8]) -> Bool {
  hop = parse_hop(text) else return false
  if hop.port is some(port) and not addresses.is_port(port) { return false }
  if not hop.is_url { return true }
  if hop.user is some(user) and not addresses.is_domain(user) { return false }
  addresses.is_domain(hop.host) and not text.ends_with("/")
}
