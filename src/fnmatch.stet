// Matches names against patterns with glibc's fnmatch. fnmatch.c answers the port.

// C reads a string only as far as its first zero byte, so one can't be part of a name or a pattern.
pub type CString = List<u8> where not it.has(0)

pub port Fnmatch {
  // Returns, for each name, the positions of the patterns that match all of it. Case matters and a
  // backslash is an ordinary character, as in ssh.
  match_all(patterns: [CString], names: [CString]) readonly -> List<List<Size>>
    guarded claim result.size == names.size
}
