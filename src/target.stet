// A system that an engineer wants to put under load.
import addr
import url
import ./name { Name }

// An approval covers one origin, so nothing that could hide the host from an administrator, or
// seem to narrow the approval, is allowed in it.
pub type Origin = Text
  where it.size <= 300 and is_origin(it), "must be like https://host or http://host:8080"

// What may be registered. A stored target may have any Origin, and has to stay readable.
pub type PlainOrigin = Origin
  where has_plain_host(it), "must be like https://host or http://host:8080"

fn is_origin(text: Str) -> Bool {
  parts = url.parse(text) else return false
  parts.raw_scheme is some("http" | "https")
    and parts.normalized_host() is not none
    and parts.userinfo is none
    and parts.path.is_empty()
    and parts.query is none
    and parts.fragment is none
}

// Generators are sent the origin, and may be shell scripts. `url.parse` allows punctuation such as
// `$(` in a name, but only an IPv6 address in brackets.
pub fn has_plain_host(origin: Str) -> Bool {
  host = url.parse(origin)?.raw_host else return false
  host.starts_with("[")
    or host.bytes.all(c => c.is_letter() or c.is_digit() or c is '-' | '_' | '.')
}

// What an origin stands for, which is the same however it's spelled.
pub data Endpoint { scheme: Text, host: Host, port: u16 }
pub type Host = name(Text) | address(addr.Addr)

pub fn endpoint_of(origin: Str) -> Endpoint? {
  parts = try url.parse(origin)
  scheme = try parts.raw_scheme
  name = try parts.normalized_host()
  host: Host = if addr.parse(name.trim_prefix("[").trim_suffix("]")) is some(address) {
    :address(address)
  } else {
    :name(name)
  }

  Endpoint { scheme, host, port: parts.port else if scheme == "https" { 443 } else { 80 } }
}

pub type Approval = pending | approved | revoked

pub data Target { owner: Text, name: Name, origin: Origin, approval: Approval = :pending }
