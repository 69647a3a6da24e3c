// Recognizes the hosts, ports and sockets that forwards, jumps and the command line are written
// with.

// ssh cuts a longer forward short before it reads it.
const max_forward_bytes = 255

// A socket's path has to fit in a sockaddr_un, on macOS too.
const max_socket_bytes = 103

pub fn is_port(word: [u8], lowest: Int = 1) -> Bool {
  word.parse_digits(10) is some(port) and lowest <= port <= 65535
}

pub fn is_forward(from: [u8], to: [u8], lowest_port: Int) -> Bool {
  from.size + 1 + to.size <= max_forward_bytes
    and is_listener(from, lowest_port)
    and (is_socket(to)
      or (split_port(to) is (host, some(port)) and is_host(host) and is_port(port)))
}

// A port with an optional address before it, or a socket.
pub fn is_listener(word: [u8], lowest_port: Int) -> Bool {
  if word.size > max_forward_bytes { return false }
  match split_port(word) {
    (address, some(port)) => (address.is_empty() or is_host(address)) and is_port(port, lowest_port)
    (_, none) => is_socket(word) or is_port(word, lowest_port)
  }
}

pub fn is_destination(word: [u8]) -> Bool {
  split_port(word) is (host, some(port)) and is_host(host) and (port == "*" or is_port(port))
}

const pattern_or_list = ascii_set("*?[, ")

// Whether this is one host, and not a pattern, a list, a URL or a host with a port.
pub fn is_plain_name(word: [u8]) -> Bool {
  // An IPv6 address has a second colon.
  has_port =
    word.cut(':').1 is some(port) and not port.is_empty() and port.all(byte => byte.is_digit())
  word.find_in(pattern_or_list) is none
    and not (word.starts_with("!") or word.contains("://") or has_port)
}

expect ["a.club", "::1", "fe80::1:22", "a:", "a:ssh", "a!"].all(name => is_plain_name(name))
expect not [":22", "a:0", "a:99999999999999999999", "[::1]"].any(name => is_plain_name(name))

pub fn is_domain(word: [u8]) -> Bool {
  word.first() is some(first)
    and (first.is_letter() or first.is_digit())
    and word.all(byte => byte.is_letter() or byte.is_digit() or byte is '-' | '_' | '.')
    and not word.contains("..")
}

// The colons of an IPv6 address, which is in brackets, don't start a port.
pub fn split_port(word: [u8]) -> ([u8], [u8]?) {
  if word.ends_with("]") { (word, none) } else { word.cut_last(':') }
}

const separators = ascii_set(`:[]\/`)
const separators_in_brackets = ascii_set(`[]\/`)
const separators_in_paths = ascii_set(`:[]\`)

pub fn is_host(word: [u8]) -> Bool {
  if word is ['[', _, .., ']'] {
    return word[1..word.size - 1].find_in(separators_in_brackets) is none
  }

  not word.is_empty() and word.find_in(separators) is none
}

fn is_socket(word: [u8]) -> Bool {
  word.has('/') and word.size <= max_socket_bytes and word.find_in(separators_in_paths) is none
}
