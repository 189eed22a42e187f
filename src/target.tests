test is_origin {
  "https://staging.example"               => true
  "http://10.0.0.7:8080"                  => true
  "http://[fd00::7]:8080"                 => true
  ""                                      => false
  "staging.example"                       => false
  "https://"                              => false
  "ftp://staging.example"                 => false
  "https://staging.example/shop"          => false
  "https://staging.example?a=1"           => false
  "https://staging.example#top"           => false
  "https://staging.example@live.example"  => false
  `https://live.example\.staging.example` => false
}

test "a plain host has only letters, digits, hyphens, underscores and dots, or is an IPv6 address" {
  for code in 0..0x300 {
    c = "{Char.of(u32(code)) else continue}"
    is_allowed = "abcdefghijklmnopqrstuvwxyz0123456789-_.".contains(c.lower_ascii())
    for origin in ["https://{c}a.example", "https://a{c}b", "http://a.example{c}:8080"] {
      expect (is_origin(origin) and has_plain_host(origin)) == is_allowed
    }

    expect has_plain_host("http://[fd00::{c}]") == "0123456789abcdef".contains(c.lower_ascii())
    for origin in ["http://[::1]{c}a", "http://[::1%25{c}]", "http://[v1.{c}]", "http://[a{c}b]"] {
      expect not (is_origin(origin) and has_plain_host(origin))
    }
  }
}

test "two origins are the same exactly when their schemes, hosts and ports are" {
  spellings: List<List<Text>> = [
    [
      "https://staging.example",
      "https://STAGING.example",
      "https://staging.example.",
      "https://staging.example:",
      "https://staging.example:443",
      "https://Staging.Example.:00443",
    ],
    ["http://staging.example", "http://staging.example:80", "http://staging.example.:080"],
    ["http://staging.example:443"],
    ["https://staging.example:80"],
    ["https://staging.example:0"],
    ["https://staging.example:8443", "https://staging.example:08443"],
    ["https://api.staging.example"],
    ["https://*.example", "https://*.EXAMPLE.:443"],
    ["http://10.0.0.5", "http://10.0.0.5:80"],
    ["http://[fd00::7]", "http://[FD00::7]:80", "http://[fd00:0:0:0:0:0:0:0007]"],
    ["http://[fd00::70]"],
  ]
  origins = spellings.flat_map(group => group.map(origin => (origin, group[0])))
  for (origin, usual) in origins {
    expect is_origin(origin)
    for (other, others_usual) in origins {
      expect (endpoint_of(origin) == endpoint_of(other)) == (usual == others_usual)
    }
  }
}
